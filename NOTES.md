# Notes

## Open questions about the spec
None.

## Rules that must always hold
1. A group starts only if the estimated charge and time cover installing and undoing it, along with
   all groups underway. The worker never goes on installing when that would use up the charge or time that
   it needs to put the unfinished groups back.
2. The charge for starting is never spent, except to put a group back. So loading ahead and waiting for the
   version list both stop short of it, and of an exactly flat battery, which starts no car. One silence of
   under 30 seconds, with no other fault, never leaves a car unable to start that could start before.
3. A gateway never restarts, and is never erased, during a transfer through it. A load that's paused, or
   not yet resumed, isn't a transfer.
4. No data line is given more than it can carry.
5. A group is installed whole or put back whole, unless one of its units can't be brought back.
   Even then, its other units go back.
6. Going back is tried five times for each unit, whatever is left, short of a flat battery. After that it's
   tried for as long as the time and charge cover 30 seconds on top of the estimates for undoing all groups
   underway, the new try included. A unit is only given up sooner if it's cut off by a lost gateway, if five
   tries back have ended in a rejected image or a failed start, or if 120 have failed.
7. No unit is restarted into an image that's incomplete, or pieced together from different images.
8. The car is declared ready only when every group's versions match, skipped groups included.
9. The verdict says "late" exactly when the run ended after the car was needed.
10. Loading ahead never erases or restarts a unit. Nor does it delay a group, except that a half-changed
    group's loading ahead comes before the groups that aren't.
11. With no faults or signals, a car that would end ready with every group skipped that isn't half changed
    also ends ready with none skipped.
12. A skipped group's units are never loaded, erased or restarted, and the other groups are updated just as
    if it weren't in the release.
13. A saved car never shows a version that wasn't heard, or a byte that its spare doesn't hold.
14. `--save` never replaces the run's release or faults.
15. A first Ctrl-C never ends a run before its groups are back and the car is saved.

## Other rules that a user would notice
Starting and installing:
- An estimate counts each load and restart as if it ran alone. So it's cautious, and a group that doesn't fit
  at first may start when others have finished.
- A group that doesn't fit holds up no later one, unless it's half changed. Whether the others wait for it is
  judged afresh each second, by what the half-changed groups would load with the lines to themselves. Once the
  others may load ahead, the half-changed groups share the lines with them. The verdict names groups in the
  release's own order, even though the half-changed ones are worked on first.
- Each transfer gets an equal part of its most crowded line. What's left over goes to earlier groups.
- A group loads its spares, then rewrites and restarts its units that have none, and then switches to
  the spares. Going back has no such order.
- A gateway waits for the loads and the restarts behind it, so that a restarted unit can be heard, and for
  nothing else. So it may be changed between two steps of a group behind it, and if it's then lost, that group
  can't be put back.
- A unit that's found on its `to` version isn't installed again, but it goes back if its group does.
  It's sent the old image even if it has a spare, and the reserve covers that.

Going back:
- An install is tried once. A damaged image, a failed start or 30 seconds of silence (on top of the
  restart time, for a restart) sends its group back. The 30 seconds are counted afresh when loading ahead
  resumes, and when the group starts.
- When only the reserve is left, the last group that's installing goes back first. It does so even if it's
  nearly done, and after a surprise, even past the deadline.
- A unit with no spare that never answered is taken to be erased, and is rewritten when it wakes.
- A second's failures are dealt with in the order of the groups and their units, once all the progress
  of that second has been counted. So a unit that's lost leaves more for the next.
- Once a unit can't be brought back, no more groups start.

The version list:
- It comes from asking the units. One that isn't heard running within 30 seconds is "unknown", and makes the
  car not ready even if it isn't in the release. That wait may go past the deadline.
- A group that isn't MISMATCHED has the state "unknown" if one of its units wasn't heard. A skipped group's
  state is always "skipped", and only the verdict says if it's mismatched.

Saving:
- The first block of an image erases the spare. So once one is sent, even unanswered, what the spare
  held before isn't saved. That goes for a new try at the same image too.
- "Loaded for next time" lists every saved spare, even one that counts for nothing in this release. It
  isn't printed if the file couldn't be written.
- The car is saved before the verdict is printed.
- If the file for `--save` only comes to be the release or a file of faults during the run, the save fails like
  any other.
- If the file for `--save` is a link to nothing, it's the folder at the link's far end that has to be there. A
  link to nothing that a save may not follow is refused too. A name that ends in a slash is always refused.

Signals:
- A reader that has gone is only noticed at the next line of output. If a signal comes before that, the exit
  code is the verdict's and not 141.
- Until the files and options have been checked, there's no run yet, and any signal ends the program at once.

Refusals:
- The files are checked first, then the names for `--skip`, and then the file for `--save`. Only the first
  mistake is reported.
- A release is refused if a unit runs neither of its two versions, or is changed twice.
- Unknown fields are refused. So are numbers too large for exact arithmetic: over 10^12 bytes, 10^9
  seconds or watt-hours, or 10^6 watts or joules per megabyte.
