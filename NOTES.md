# Notes

## Rules that must always hold
1. No grid point is requested twice, unless the second job is recorded as a retry of the first.
2. A failed simulation is never treated as zero, or as any other number. An estimate comes only from
   finished simulations, and lies within their range, rounding apart. A point that has failed and
   has no number never gets one, whatever has become of its retries. The map shows no ozone where
   `estimate` gives none, to within a tile.
3. The jobs issued, retries included, never exceed the campaign's budget.
4. No region is called settled while any job in it or on its border is waiting, while a miss is over
   the tolerance by more than a billionth of it, or while a crossing is left to locate. No row of
   `estimate` or `crossings` says `settled` unless every region that touches its conditions is.
5. No part of the map goes missing: every point is in some region.
6. A crash, or two runs at once, never loses a recorded result or hands out a job list twice.
7. A result file's outcome goes to its own job, and changes no other. So a result that came late is
   never thrown away because its retry failed or was lost.
8. A silent job isn't called lost until the lab has had its list for the whole of `--lost-after`,
   apart from the limit of restoring that README.md gives.
9. While runs.csv is intact, restoring any earlier campaign.json forgets no job that the lab was
   given, so rules 1 and 3 still hold. A job that's taken back has a number only if it finished with
   exactly that number. If regions.csv is intact too, taking jobs back changes no estimate and loses
   no crossing, given the same results and settings.
10. `init` never starts a campaign on results that were already in its folder.
11. `status`, `estimate` and `crossings` change no file.
12. A row is `nearest` only with `--nearest`, and only if it would otherwise be empty. It has
    exactly the number of some point, and no point that has a number is nearer, rounding apart.

## Other rules that a user would notice

### Batches and the budget
- A batch holds retries first, then points that regions still lack, and then new splits.
- A split isn't begun unless the budget can pay for all of its points, so a few jobs may go unspent.
- The budget can't be set below the coarse grid's size, or below the jobs already issued.
- A job that's lost after the budget is spent isn't retried, and leaves its regions unresolved.
- A point that's been lost is given up once it has had `--attempts` jobs. `--retry-failed` retries
  those too, as far as the batch and the budget have room, and isn't remembered for the next run.
- If `next` stops after it has recorded a batch, the next `next` hands out the list, and that's when
  its jobs were issued. Until then they count as waiting, and the list is a hidden file in the
  campaign's folder or in jobs/. `status` then advises only to run `next` now, but first waits for
  any run that's under way, which may hand the list out.
- Conditions are written with 12 digits, so `init` refuses a grid whose finest steps differ by less
  than a part in a billion.

### Results
- A job's name is its number and a digest of its conditions. Any other file in results/ is ignored,
  with a warning unless it's hidden. If results/ can't be listed, the command stops.
- A result may be negative, and may have Fortran's `D` exponent. Lines after `failed` are ignored.
- Rewriting a result file corrects the record, so a job that's corrected from `failed` to `lost` no
  longer makes its point a failed one. Removing or emptying the file changes nothing.
- A job whose file can't be used is reported on every run, and keeps its outcome. If it's waiting,
  it isn't called lost until the file is removed, is emptied or says `lost`.
- A result is accepted however late it is. If a job and its retry both finish, the retry's number is
  used. If only one does, its number is, and the point isn't retried again, even with
  `--retry-failed`. The same goes for a failed job whose result is corrected.
- While a retry is out, its point is marked as waiting, even if an earlier job has given it a
  number. Meanwhile that number counts for interpolation, the ozone picture and the choice of
  splits.

### Regions
- A region can be split while some of its results are still out, if the others already call for it.
- A finer neighbor's result on a region's border counts for that region too, and can reopen it. So
  can a corrected result, or a new tolerance or threshold. Only a restore can undo a split.
- A result that equals the threshold is above it, with no allowance for rounding.
- A region that still misses at the finest step is "too sharp", and is never settled.
- A failure blocks every region that touches it, but isn't itself a reason to split one.

### Restoring
- Jobs are taken back only if each cell of runs.csv is as the program would write it, so `40.0` for
  `40` is refused, as is a last line with no newline. Quoting, CR LF, blank lines and a byte-order
  mark don't matter. A damaged line counts as a job, and a file that can't be opened stops the
  command.
- They have to follow from the record: its jobs come first, with their points, batches and retries,
  and the rest are in later batches, with no number skipped. A repeat has to retry its point's
  latest job, which is in an earlier batch and isn't waiting.
- runs.csv may put a recorded job back to waiting, since restoring two backups in turn can lead
  there.
- Regions are taken back if halving could make them from the coarse grid, even if they lack one of
  the backup's own splits. regions.csv's header and bounds have to be as the program would write
  them. Its statuses, the order of its rows and a missing last newline don't matter.
- `status` doesn't blame the budget when the splits that are left need no new job, as after a
  restore without regions.csv.

### Estimates, crossings and the map
- A condition that equals a grid step's to 12 significant digits is on that step, even if it's just
  past the end of its axis.
- Of the boxes that an estimate could be interpolated in, the narrowest is the one that's narrowest
  along the first axis, then the second, then the third.
- Rows of crossings are sorted by the pair's lower point, first axis first, and then by `along`.
  Their `region` is what `estimate` gives for the printed conditions, whatever `--level` is.
- `estimate` accepts CR LF, blank lines (even of spaces), a byte-order mark, a missing last newline,
  and spaces around an axis's name or condition. A line that isn't UTF-8, or has a stray quote, is a
  bad line. A row that spans lines is named by its first.
- `estimate` keeps each cell's text, but quotes a cell only where it must, and ends lines with LF.
- The columns that the two commands add keep their names, even if an axis or another column has one
  of them.
- A tile whose middle is exactly on a grid line shows the estimate just to one side of it.
- With three axes, the map has a row for each coarse level of the third. Its right panel shows the
  whole slab around that level, with unresolved regions drawn over settled ones.
