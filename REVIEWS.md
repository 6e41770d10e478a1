# Reviews

The owner has since decided cases 1, 6, 7, 8 and 9 below, and the first half of case 4. README.md has the answers.

## 2027-01-08, at 5d72b80
**No bug found.** All of this was tried on the built program:
- The 24 given cases, and 20,000 random cars of up to nine units, with nested gateways, spares,
  half-changed groups and every kind of fault. I checked the verdict against the version list, that
  each failure had a fault behind it, that the next stop could finish from the saved car, and that
  `--skip` gives the same news and saved car as taking those groups out of the release.
- 9,600 silences of 29 seconds on the sample car, with 301 to 312 Wh and `--save`. All ended ready and
  on time.
- Each signal, two signals close together, a terminal that closes, a six-second suspend, and output that's
  closed or full. The car was saved each time.
- Files that are cut short, doubled, empty, piped in or reached through a link; repeated fields and odd
  numbers; names in other scripts or with quotes; an empty car; and odd names for `--skip`.
- 1,000 units loading for 7.5 hours (14 s), a chain of 200 gateways, and a stop of 108 days (10 s).

### For the owner to decide
None of these breaks a written rule, but each could hurt a user. All use the files in examples/.

1. **Optional groups can use up the stop that would have mended the car.** Put brakes on 2.1, and run
   with `--parked 245 --save next.json`. Driving just misses fitting, so network and doors start, and it
   never fits after them: "NOT ready to drive. Versions don't match in: driving." Add `--skip network
   --skip doors`, and the motor loads ahead, driving starts at 0:00:36, and the car is ready at 0:01:50.
   It's the same from 238 to 253 seconds. Should a half-changed group load ahead before others start?
2. **Saving over CAR can erase versions that nothing changed.** `--charge 0 --save car.json` writes
   `"version": null` for all eight units, and the next run refuses the file. One unit that's silent at the
   final check loses its version too, even if it isn't in the release. Only the printed WAS column is left
   to restore them from.
3. **A ready car can be saved as flat.** With `start_wh` 0 and `charge_wh` 5, `--save` loads ahead until
   less than 1 Wh is left, says "Ready to drive", and saves 0 Wh. Unless it's given `--charge`, the next
   stop finds the battery flat, and case 2 follows.
4. **`--save` replaces a file without a warning, whatever it holds.** `--save release.json` turns the
   release into a car, with exit 0. And if two runs share a car file, the last to finish wins. A run with
   `--speed 200 --skip driving` saved driving's old versions over the new ones that another had just saved.
5. **Going back can strand a car.** With `--charge 310` and a drain of 600 W at 125, driving is seven seconds
   from done, but goes back for a minute, and the battery ends too low to start. With that charge and
   brakes silent at 70 for 230 seconds, they're left erased, 20 seconds before they'd answer. Both follow
   the rules that were settled earlier.
6. **Skipping a half-changed group gives exit 3,** though the ticket says that skipped groups don't count.
   It's the open question in NOTES.md. I think that SPEC.md requires today's answer.
7. **A second `--faults` silently replaces the first,** though `--skip` adds up. So a trial with two files
   of faults can end "Every group is up to date" without having met those in the first.

## 2027-01-08, at 36caa09
**No bug found.** This looked where the review above didn't, and used the release build:
- 10,000 random cars of up to 14 units, many with only just the time or charge for a group. With no fault,
  none went back or ended late. Failed starts left them ready and on time, and one short silence left them
  able to start. Shuffling the units, lines and faults changed no news. `--save` only added to a run, and
  cars could still finish after six stops that switched between a release, its reverse and other sizes.
- 15,000 more, with one long or endless silence. No unit was given up with plenty left, or blamed for a bad
  image, and the tries after the fifth never overran the time or the charge for starting.
- `--save` to links, a folder, a pipe and odd names, past a limit on file size, and from 40 runs at once.
  Odd numbers in the options, odd faults, a byte-order mark and UTF-16.
- `nohup`, mixed signals, and six long suspends in one run.
- `--speed` with 1,000 units, 900 dead units (2 s), and a file of 20,000 faults (3 s).

### For the owner to decide
These go on from the seven above. None breaks a written rule, and all use the files in examples/.

8. **A first Ctrl-C can end the run at once.** With `--speed 100 --save next.json`, send SIGTERM or SIGHUP
   after a second, and press Ctrl-C 0.3 seconds later. It ends with steering being rewritten, no verdict
   and nothing saved. It also ends unsaved if the output's reader has gone first. README.md only warns of a
   second Ctrl-C.
9. **A mistyped `--save` is only found after the update.** `--save missing/car.json` changes seven units, and
   then exits 4. The old car file is left with versions that are no longer true, and the next run believes
   them. Should the folder be checked before the car is touched?
10. **No unit is asked whether it's there before its group starts.** With steering silent for good from 0,
    the brakes are erased and put back for nothing. Steering, which never took a byte, is then tried until
    0:58:30, and the run costs 91 Wh. A dead mirror does the same, and takes `--charge 340` down to 301.
11. **A gateway's update can strand a unit behind it.** With `--skip driving`, central restarts at 0:01:00,
    between the mirror's rewrite and its restart. If central starts neither version, the mirror is left not
    running. Likewise, if the mirror won't start 1.1 and the door won't start 1.4, the door goes back first
    and cuts the mirror off, though the mirror could have gone back before it.
12. **One short silence can make the car late, or not ready.** Charge is set aside for one, but time isn't.
    With `--parked 72 --skip driving --skip doors` and central silent at 42 for 29 seconds, it ends 12 seconds
    late. And with `--charge 300`, where nothing starts, lights silent at 0 for one second gives "NOT ready".
13. **Repeated `damaged_image` faults don't add up.** Five of them for the door damage one image, with no
    warning, and the car ends ready. Only `times` damages more.
