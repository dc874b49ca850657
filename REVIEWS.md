# Reviews

## 2027-01-08, at 01200aa
Two bugs, neither of them in `--nearest`.

### What was tried
All of it was on the built program, and gave the right answer unless it's listed below.
- 300 random campaigns with failures, losses, late results and restored backups, on two or three
  linear and log axes, down to `--depth 22`. A separate model checked the budget, the retries, which
  regions await results or may be settled, 107,000 estimates with and without `--nearest`, and 8,000
  crossings.
- About 4,000 kills at random moments, with two `next`s, a `set` and a `crossings` running at once.
- Odd CSV, result files and settings; files cut short or reached through links; a campaign inside
  another; and both commands' output piped into `estimate`.
- Six shapes of campaign with 20,000 jobs. 100,000 rows with `--nearest` took 3.5 s at worst.

### Bug 1: a restored backup loses crossings, and `next` doesn't bring them back
Input:
1. `nextruns init c --axis x=0:4 --axis y=0:4 --grid 3 --depth 1 --budget 15 --tolerance 3
   --threshold 15`, and back up c/campaign.json.
2. Run `next`. Answer each job with 10 times its x, but leave the one at x=4, y=2 unanswered.
3. Run `next`. Answer its six jobs in the same way, and the late one with `70`.
4. Run `next`. Half of the map is settled, and `crossings c` prints these rows:

       1.5,0,x,1,2,settled
       1.5,2,x,1,2,settled
       1.5,4,x,1,2,settled

5. Copy the backup over c/campaign.json, and run `next` and then `crossings c`.

Right answer: the three crossings at x=1.5. runs.csv and every result file are intact, and README.md
says that `crossings` leaves out those beside the later points only until `next` has run. That the
splits may be chosen afresh doesn't warn anyone that the threshold's line can go.

What it did: it took back all 15 jobs, and `crossings` printed the header alone, with no warning and
exit code 0, as if ozone never crossed 15. Another `next` changed nothing. Nothing was settled any
more, and the rows came back only once the budget was raised, which issued 10 more jobs.

It happens in ordinary campaigns too. With README.md's example, a budget of 300 and results arriving
in random order, restoring the first campaign.json cut 40 crossings to 28 in 2 of 20 campaigns. With
budget to spare and 3% of jobs failing, it cut 42 to 40 in 1 of 20.

### Bug 2 (small): a miss that equals the tolerance isn't always allowed
Input: `nextruns init c --axis x=0:8 --axis y=0:8 --grid 3 --depth 0 --budget 100 --tolerance 3`,
and `next`. Answer the three jobs at x=4 with `33.2` and the other six with `30.2`, and run `next`.

Right answer: "Every region is settled", as it says for `43.2` and `40.2`. The miss is exactly 3, and
NOTES.md says that a miss that equals the tolerance is allowed.

What it did: "too sharp for the finest step, 100% of the map". With `--depth 3` it spent six more
jobs. `40.1` and `40` do the same with `--tolerance 0.1`, so a lab that rounds its results to one
decimal can meet this.

### For the owner to decide
These look deliberate, but could hurt a user. Each was seen.
- **A point whose simulation failed gets an estimate once it's retried.** With `40` at eight points
  and `failed` at the center, the center is empty. After `next --retry-failed` it's
  `40,interpolated`, and it stays so if the retry is given up for lost, though its only run failed.
- **`--nearest` leaves a failed point empty only if it's named to 12 digits.** At a failed
  x=3.16227766017 the row is empty, and at x=3.162278 it's `40,nearest`. So the lab may still have
  rows to patch, and rounded conditions get a number anyway. See the open question in NOTES.md.
- **A runs.csv that's cut at the end of a line passes for whole.** With 4 of its 9 rows left, a
  restore said "took back 4 jobs" and handed out the other 5 again: 14 jobs on a budget of 9.
- **An earlier campaign's late jobs can settle a new one.** Delete the folder, run the same `init`
  and `next`, and let the old jobs write their files. It says "Every region is settled".
- **A fill value is a result.** Nine files of `-999` settle the map, with no warning.
- **results/ or jobs/ can't be a link to elsewhere,** such as a scratch disk. `next` stops, with
  advice to edit package.stet, which the lab doesn't have.
- **Results with no last newline can stall a campaign.** 25 of them fill the batch for good. Each is
  warned of, but the closing advice is to wait for more results.

Earlier tickets accepted these, and they're still as described:
- Restoring a backup with as many jobs as runs.csv erased nine results whose files were gone, with
  no warning. If its list was held back at the backup, the jobs were retried at once.
- Restoring with no runs.csv handed out batch-0001.csv again.
- One failure at the center of the default grid blocks the whole map.

## 2027-01-08, at 7f2ada3
A second review of the same code, which looked where the first didn't. Two more bugs, both in
map.svg. Their numbers carry on from the first review's.

### What was tried
All of it was on the built program, and gave the right answer unless it's listed below.
- Looking at map.svg, and comparing its colors with `estimate` at 240,000 places in 80 campaigns
  with failures and losses. It was drawn by a small script, so the layout of its text wasn't seen.
- 1,600 runs of `next` in which file operations failed, each in turn, as on a full or stale disk,
  half of them just after a restore. No result was lost, and each list went out once.
- Whether splits waste jobs. The order of the axes didn't change the number of jobs, and an axis
  that ozone doesn't depend on cost only its coarse levels. Units near 1e-9 and 1e13 worked too.
- 300 restores with extreme numbers, and with failure notes that had CRs, quotes, bytes that aren't
  UTF-8, or megabytes of text. runs.csv came back the same.
- Odd folder names, pipes, a group's umask, and extreme settings.
- 100,000 jobs, and restoring them (25 s each); and 20,000 jobs of which half had failed.

Neither review tried a real power loss, a network disk, or two users.

### Bug 3: with three axes, the map paints ozone over failed points
Input:
1. `nextruns init c --axis x=0:8 --axis y=0:8 --axis z=0:8 --depth 1 --budget 500 --tolerance 3`
2. Run `next` until it issues nothing, which takes 275 jobs. Answer `failed` where z is 4 and x is
   odd, `50` where z is 0 and x is 2 or 6, and `40` everywhere else.
3. Look at the panel "Ozone, interpolated at z = 4" in c/map.svg.

Right answer: the gray of "no estimate" at and around the failed points, which are 20 of that
plane's 45. By rule 2 in NOTES.md a failure is never treated as a number, and README.md says that
this goes for drawing the map. `estimate` gives `none` at those points, and gave it at each of 1,000
random places in the plane. If the failures are at z=0 instead, that panel is all gray.

What it did: the whole panel has the color for 40, with no gap. Only the panel of regions beside it
shows that anything failed.

It's common with the default grid and depth. With the demo's formula and 3% of jobs failing, it
happened in 23 of 40 campaigns with three axes, to 63 of the 148 failed points in the middle row's
plane. It wasn't seen in the other rows. With two axes every failed point had some gray beside it,
though the map still colored 8% of the places where `estimate` gave `none`.

### Bug 4: on a fine grid, the map's dots hide the regions that are unresolved
Input: `nextruns init c --axis x=0:8 --axis y=0:8 --depth 6 --budget 3000 --tolerance 3 --batch
500`. Run `next` until it issues nothing, which takes 1,209 jobs. Answer `80` where x + y > 3, and
`40` elsewhere. Look at the right panel of c/map.svg.

Right answer: a purple line of the 97 regions that the summary and the legend call "too sharp for
the finest step". SPEC.md asks for "a map showing what remains unresolved".

What it did: the panel has no purple at all, and the only status to be seen in it is "settled". The
black dots for finished jobs cover all 97 regions, and the settled ones beside them alike, so
zooming in can't help. At `--depth 5` about a fifth of the purple shows, and at `--depth 4` most.

### For the owner to decide
These may be deliberate, but could hurt a user. Each was seen.
- **Another campaign's backup is accepted, and its results replace this one's.** Give two campaigns
  the same `init`, as for two chemical mechanisms. Copy the finished one's campaign.json over that
  of the other, whose nine jobs are all out. `next` says "Every region is settled", with no warning.
- **`next` in cron can spend the budget while nobody submits its lists.** README.md says "With no
  news it issues nothing, so it's safe in cron", but silence counts as news. With three axes and no
  results, it issued 375 jobs of a budget of 400, with all 15 lists still in jobs/. That was with a
  short `--lost-after`, and would take a month at the default.
- **The advice for a lost campaign.json leads to starting over.** `next` says to run `init`, which
  says to move runs.csv and the results away. Neither mentions README.md's way to recover them.
- **A result file can't be a link to another folder of the same campaign,** such as ../work/out.
  It's reported as "access is denied", with advice to edit package.stet. NOTES.md only rules out a
  link that leaves the campaign's folder.
- **`next` can't run on a disk without `flock`,** as some clusters' disks are. With that call made
  to fail, it stops with a clear error. README.md doesn't say that it's needed.
