# Notes

## Open questions about the spec
- **What does "match" mean for a group that wasn't installed?** Here a group matches if all its units
  run the release's `to` versions, or all run its `from` versions. So a car can be ready to drive
  without being up to date, and the exit code tells the two apart.
- **What if a surprise takes the reserve away,** as when the driver comes back at once? Here the worker
  goes on putting groups back, past the deadline and into the charge for starting, since a late car
  is better than one with half its software. Only a flat battery stops it.

## Rules that must always hold
1. A group starts only if the estimated charge and time cover installing and undoing it, along with
   all groups underway.
2. The worker never goes on installing when that would use up the charge or time that it needs to put
   the unfinished groups back.
3. A gateway never restarts, and is never erased, during a transfer through it.
4. No data line is given more than it can carry.
5. A group is installed whole or put back whole, unless one of its units can't be brought back.
6. The car is declared ready only when every group's versions match.
