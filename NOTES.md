# Notes

## Open questions about the spec
- **What do a job list and a result file look like?** The spec doesn't say. A list is a CSV file,
  and a result is one number in a file that the list names. The lab's own script has to go between
  these and its simulator.
- **Should a failed simulation be run again?** The spec only retries lost jobs. The same inputs
  usually fail the same way, so a failure is retried only when someone asks.
- **Do retries count toward the budget?** They cost the same hours, so they do. A job that's lost
  after the budget is spent leaves its regions unresolved.

## Rules that must always hold
1. No grid point is requested twice, unless the second job is recorded as a retry of the first.
2. A failed simulation is never treated as zero, or as any other number.
3. The jobs issued, retries included, never exceed the campaign's budget.
4. A region that's awaiting a result is never called settled.
5. No part of the map goes missing: every point is in some region.
6. A crash, or two runs at once, never loses a recorded result or hands out a job list twice.
