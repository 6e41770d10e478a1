# Notes

## Open questions about the spec
None.

## Rules that must always hold
1. A group starts only if the estimated charge and time cover installing and undoing it, along with
   all groups underway.
2. The worker never goes on installing when that would use up the charge or time that it needs to put
   the unfinished groups back.
3. A gateway never restarts, and is never erased, during a transfer through it. A load that's paused, or
   not yet resumed, isn't a transfer.
4. No data line is given more than it can carry.
5. A group is installed whole or put back whole, unless one of its units can't be brought back.
   Even then, its other units go back.
6. The car is declared ready only when every group's versions match, skipped groups included.
7. The charge for starting is never spent, except to put a group back.
8. A unit that's only been silent isn't given up while there's time and charge to try again, short of
   120 tries or a lost gateway.
9. One silence of under 30 seconds, with no other fault, never leaves a car unable to start that could
   start before.
10. The verdict says "late" exactly when the run ended after the car was needed.
11. A saved car never shows a version that wasn't heard, or a byte that its spare doesn't hold.
12. Loading ahead never erases or restarts a unit, or spends the charge for starting. Nor does it delay a
    group, except that a half-changed group's loading ahead comes before the groups that aren't.
13. No unit is restarted into an image that's incomplete, or pieced together from different images.
14. A skipped group's units are never loaded, erased or restarted.
15. The other groups are updated just as if the skipped ones weren't in the release.
16. With no faults or signals, a car that would end ready with every group skipped that isn't half changed
    also ends ready with none skipped.
17. A first Ctrl-C never ends a run before its groups are back and the car is saved.
18. `--save` never replaces the run's release or faults.

## Other rules that a user would notice
- A group matches if all its units run the release's `to` versions, or all run its `from` versions.
- When a surprise takes the reserve, a group goes back even if it's nearly done, and even past the
  deadline or into the charge for starting. Only a flat battery stops its first five tries.
- A gateway waits only for the loads and restarts behind it. So it may be changed between two steps of
  a group behind it, and if it's then lost, that group can't be put back.
- A unit with no spare that never answered is taken to be erased, and is rewritten when it wakes.
- An estimate adds up every load and restart as if each ran alone, and adds a quarter. So it's
  cautious, and a group that doesn't fit at first may start when others have finished.
- Groups that are found with both old and new units come first, and then the rest, each in the release's
  order. That order is for starting, sharing lines, giving up and the news. The verdict names groups in
  the release's own order.
- A group that doesn't fit doesn't hold up a later one, unless it's half changed, as README.md says.
  Whether the others wait is judged afresh each second, by what the half-changed groups would load with
  the lines to themselves. Once the others may load ahead, the half-changed groups take part as any do.
- A half-changed group needs the whole reserve to start. Without that it stays mixed, and the car isn't
  ready. If it goes back, all of it does, even a unit that the worker didn't change.
- When only the reserve is left, the last group that's installing goes back first.
- Each transfer gets an equal part of its most crowded line. What's left over goes to earlier groups.
- A group loads its spares, then rewrites and restarts its units that have none, and then switches to
  the spares. Going back has no such order.
- A gateway also waits for a restart behind it, so that the unit can be heard afterward.
- An install is tried once. A damaged image, a failed start or 30 seconds of silence (on top of the
  restart time, for a restart) sends its group back.
- Going back is tried five times for each unit, whatever is left. After that it's tried again if the
  time and charge cover 30 seconds on top of the estimates for undoing all groups underway, the new try
  included. Otherwise the unit is lost. It's also lost once five tries back have ended in a rejected
  image or a failed start, after 120 failed tries back, or when it's cut off.
- A second's failures are dealt with in the order of the groups and their units, once all the progress
  of that second has been counted. So a unit that's lost leaves more for the next.
- Once a unit can't be brought back, no more groups start.
- The version list comes from asking the units. One that isn't heard running within 30 seconds is
  "unknown", and makes the car not ready even if it isn't in the release. That wait may go past the
  deadline, but it ends early if it would spend the charge for starting, or leave the battery flat.
- A group is listed as MISMATCHED only if the units that were heard disagree. Otherwise, if one of
  them wasn't heard, its state is "unknown". A skipped group's state is always "skipped", and only the
  verdict says if it's mismatched.
- A unit that's found on its `to` version isn't installed again, but it goes back if its group does.
  It's sent the old image even if it has a spare, and the reserve covers that.
- Loading ahead stops short of a second that would leave the battery exactly flat, since that starts no
  car (rules 9 and 12). This only matters if `start_wh` and the car's draw are both 0.
- The 30 seconds of silence are counted afresh when loading ahead resumes, and when the group starts.
- The first block of an image erases the spare. So once one is sent, even unanswered, what the spare
  held before isn't saved. That goes for a new try at the same image too (rule 11).
- "Loaded for next time" lists every saved spare, even one that counts for nothing in this release. It
  isn't printed if the file couldn't be written.
- The car is saved before the verdict is printed, and even if the output's reader has gone.
- A reader that has gone is only noticed at the next line of output. If a signal comes before that, the exit
  code is the verdict's and not 141.
- Until the files and options have been checked, there's no run yet, and any signal ends the program at once.
- The file for `--save` is checked after the files and `--skip`. If it only comes to be the release or a file
  of faults during the run, the save fails like any other.
- If the file for `--save` is a link to nothing, it's the folder at the link's far end that has to be there. A
  link to nothing that a save may not follow is refused too. A name that ends in a slash is always refused.
- The names for `--skip` are checked after all the files, and only the first wrong one is reported.
- A release is refused if a unit runs neither of its two versions, or is changed twice.
- Unknown fields are refused. So are numbers too large for exact arithmetic: over 10^12 bytes, 10^9
  seconds or watt-hours, or 10^6 watts or joules per megabyte.
