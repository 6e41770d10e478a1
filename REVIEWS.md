# Reviews

## 2027-01-08, at 5d72b80
**No bug found.** All of this was tried on the built program:
- The 24 given cases, and 20,000 random cars of up to nine units, with nested gateways, spares,
  half-changed groups and every kind of fault. I checked the verdict against the version list, that
  each failure had a fault behind it, that the next stop could finish from the saved car, and that
  `--skip` gives the same news and saved car as taking those groups out of the release.
- 9,600 silences of 29 seconds on the sample car, with 301 to 312 Wh and `--save`. All ended ready and
  on time.
- Each signal, two signals close together, a terminal that closes, a six-second suspend, and output that's
  closed or full. The car was saved each time.
- Files that are cut short, doubled, empty, piped in or reached through a link; repeated fields and odd
  numbers; names in other scripts or with quotes; an empty car; and odd names for `--skip`.
- 1,000 units loading for 7.5 hours (14 s), a chain of 200 gateways, and a stop of 108 days (10 s).

### For the owner to decide
None of these breaks a written rule, but each could hurt a user. All use the files in examples/.

1. **Optional groups can use up the stop that would have mended the car.** Put brakes on 2.1, and run
   with `--parked 245 --save next.json`. Driving just misses fitting, so network and doors start, and it
   never fits after them: "NOT ready to drive. Versions don't match in: driving." Add `--skip network
   --skip doors`, and the motor loads ahead, driving starts at 0:00:36, and the car is ready at 0:01:50.
   It's the same from 238 to 253 seconds. Should a half-changed group load ahead before others start?
2. **Saving over CAR can erase versions that nothing changed.** `--charge 0 --save car.json` writes
   `"version": null` for all eight units, and the next run refuses the file. One unit that's silent at the
   final check loses its version too, even if it isn't in the release. Only the printed WAS column is left
   to restore them from.
3. **A ready car can be saved as flat.** With `start_wh` 0 and `charge_wh` 5, `--save` loads ahead until
   less than 1 Wh is left, says "Ready to drive", and saves 0 Wh. Unless it's given `--charge`, the next
   stop finds the battery flat, and case 2 follows.
4. **`--save` replaces a file without a warning, whatever it holds.** `--save release.json` turns the
   release into a car, with exit 0. And if two runs share a car file, the last to finish wins. A run with
   `--speed 200 --skip driving` saved driving's old versions over the new ones that another had just saved.
5. **Going back can strand a car.** With `--charge 310` and a drain of 600 W at 125, driving is seven seconds
   from done, but goes back for a minute, and the battery ends too low to start. With that charge and
   brakes silent at 70 for 230 seconds, they're left erased, 20 seconds before they'd answer. Both follow
   the rules that were settled earlier.
6. **Skipping a half-changed group gives exit 3,** though the ticket says that skipped groups don't count.
   It's the open question in NOTES.md. I think that SPEC.md requires today's answer.
7. **A second `--faults` silently replaces the first,** though `--skip` adds up. So a trial with two files
   of faults can end "Every group is up to date" without having met those in the first.
