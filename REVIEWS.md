# Reviews

## 2027-01-08, at 01200aa
Two bugs, neither of them in `--nearest`.

### What was tried
All of it was on the built program, and gave the right answer unless it's listed below.
- 300 random campaigns with failures, losses, late results and restored backups, on two or three
  linear and log axes, down to `--depth 22`. A separate model checked the budget, the retries, which
  regions await results or may be settled, 107,000 estimates with and without `--nearest`, and 8,000
  crossings.
- About 4,000 kills at random moments, with two `next`s, a `set` and a `crossings` running at once.
- Odd CSV, result files and settings; files cut short or reached through links; a campaign inside
  another; and both commands' output piped into `estimate`.
- Six shapes of campaign with 20,000 jobs. 100,000 rows with `--nearest` took 3.5 s at worst.

### Bug 1: a restored backup loses crossings, and `next` doesn't bring them back
Input:
1. `nextruns init c --axis x=0:4 --axis y=0:4 --grid 3 --depth 1 --budget 15 --tolerance 3
   --threshold 15`, and back up c/campaign.json.
2. Run `next`. Answer each job with 10 times its x, but leave the one at x=4, y=2 unanswered.
3. Run `next`. Answer its six jobs in the same way, and the late one with `70`.
4. Run `next`. Half of the map is settled, and `crossings c` prints these rows:

       1.5,0,x,1,2,settled
       1.5,2,x,1,2,settled
       1.5,4,x,1,2,settled

5. Copy the backup over c/campaign.json, and run `next` and then `crossings c`.

Right answer: the three crossings at x=1.5. runs.csv and every result file are intact, and README.md
says that `crossings` leaves out those beside the later points only until `next` has run. That the
splits may be chosen afresh doesn't warn anyone that the threshold's line can go.

What it did: it took back all 15 jobs, and `crossings` printed the header alone, with no warning and
exit code 0, as if ozone never crossed 15. Another `next` changed nothing. Nothing was settled any
more, and the rows came back only once the budget was raised, which issued 10 more jobs.

It happens in ordinary campaigns too. With README.md's example, a budget of 300 and results arriving
in random order, restoring the first campaign.json cut 40 crossings to 28 in 2 of 20 campaigns. With
budget to spare and 3% of jobs failing, it cut 42 to 40 in 1 of 20.

### Bug 2 (small): a miss that equals the tolerance isn't always allowed
Input: `nextruns init c --axis x=0:8 --axis y=0:8 --grid 3 --depth 0 --budget 100 --tolerance 3`,
and `next`. Answer the three jobs at x=4 with `33.2` and the other six with `30.2`, and run `next`.

Right answer: "Every region is settled", as it says for `43.2` and `40.2`. The miss is exactly 3, and
NOTES.md says that a miss that equals the tolerance is allowed.

What it did: "too sharp for the finest step, 100% of the map". With `--depth 3` it spent six more
jobs. `40.1` and `40` do the same with `--tolerance 0.1`, so a lab that rounds its results to one
decimal can meet this.

### For the owner to decide
These look deliberate, but could hurt a user. Each was seen.
- **A point whose simulation failed gets an estimate once it's retried.** With `40` at eight points
  and `failed` at the center, the center is empty. After `next --retry-failed` it's
  `40,interpolated`, and it stays so if the retry is given up for lost, though its only run failed.
- **`--nearest` leaves a failed point empty only if it's named to 12 digits.** At a failed
  x=3.16227766017 the row is empty, and at x=3.162278 it's `40,nearest`. So the lab may still have
  rows to patch, and rounded conditions get a number anyway. See the open question in NOTES.md.
- **A runs.csv that's cut at the end of a line passes for whole.** With 4 of its 9 rows left, a
  restore said "took back 4 jobs" and handed out the other 5 again: 14 jobs on a budget of 9.
- **An earlier campaign's late jobs can settle a new one.** Delete the folder, run the same `init`
  and `next`, and let the old jobs write their files. It says "Every region is settled".
- **A fill value is a result.** Nine files of `-999` settle the map, with no warning.
- **results/ or jobs/ can't be a link to elsewhere,** such as a scratch disk. `next` stops, with
  advice to edit package.stet, which the lab doesn't have.
- **Results with no last newline can stall a campaign.** 25 of them fill the batch for good. Each is
  warned of, but the closing advice is to wait for more results.

Earlier tickets accepted these, and they're still as described:
- Restoring a backup with as many jobs as runs.csv erased nine results whose files were gone, with
  no warning. If its list was held back at the backup, the jobs were retried at once.
- Restoring with no runs.csv handed out batch-0001.csv again.
- One failure at the center of the default grid blocks the whole map.
