# carupdate

carupdate installs a carmaker's software release on a parked car, and then says whether the car is ready to
drive. The car is simulated, so you can try out a release, a low battery or a failing part without one.

A car has many small computers, called **units**, which share a few data lines. The program's **worker** loads
new software into many of them at once. The software for one unit is called an **image**. Four more words are
used all through this page:

- A **group** is a set of units that must change together, such as the brakes, the steering and the motor. A
  group matches if its units are all on the old software or all on the new. If one of them fails, the worker
  puts the whole group back on the old.
- A **gateway** is a unit that passes data on to the units behind it. The worker holds it steady, and doesn't
  restart or erase it, while they load.
- A **spare** is a second place for software, which only some units have. Such a unit keeps running while it
  loads, and can go back just by restarting. Any other unit is erased when it starts to load, and has to be
  rewritten to go back.
- The **reserve** is the time and charge that it would take to put every unfinished group back. A group only
  starts if it **fits**, which means that there's enough to install it and the groups underway, and still have
  the reserve. When only the reserve is left, the worker turns back.

## A first run
Build the program in this folder, and give it a car and a release:

    stet release -o out/carupdate
    out/carupdate examples/car.json examples/release.json

It prints the news as it goes, then a version list, and then its verdict. Some of the news is left out here.

    0:00:00  group driving: started; it needs 0:05:12 and 8.5 Wh to install and undo
    ...
    0:00:30  central: held steady for the units behind it
    ...
    0:08:17  group display: installed

    UNIT      WAS   NOW   GROUP    STATE
    central   4.0   4.1   network  up to date
    screen    11.2  12.0  display  up to date
    brakes    2.0   2.1   driving  up to date
    steering  7.3   7.4   driving  up to date
    motor     5.1   6.0   driving  up to date
    door      1.4   1.5   doors    up to date
    mirror    1.0   1.1   doors    up to date
    lights    3.3   3.3   -        not in the release

    Ready to drive. Every group is up to date.

The times are the car's, and the run itself is over at once. To watch it, add `--speed 60`, which runs it at up
to 60 times real time, with the same result. No file is changed unless you ask for that with `--save`.

To see a group go back, add a file of faults. In this one, the motor's new software doesn't start:

    out/carupdate examples/car.json examples/release.json --faults examples/faults.json

That run prints these lines, among others:

    0:02:12  group driving: going back, because motor failed
    0:03:12  group driving: put back
    Ready to drive. Still to be updated: driving.

A unit that can't be put back is **lost**. The exit code says how the run ended:

| Exit code | Meaning |
|-|-|
| 0 | Ready to drive, and every group that isn't skipped is up to date |
| 1 | Ready to drive, but some groups were put back or not started |
| 2 | A wrong option or file. The car wasn't touched |
| 3 | Not ready to drive |
| 4 | Ready to drive, but the file for `--save` couldn't be written |

## Several short stops
An update can be spread over several stops. Here the car is parked for only five minutes. That's enough for
the network and the doors, and the time that's left over goes to loading spares. The second stop finishes
the job.

    out/carupdate examples/car.json examples/release.json --parked 300 --save next.json
    out/carupdate next.json examples/release.json --save next.json

`--parked SECONDS` and `--charge WH` stand in for the car's `parked_seconds` and `charge_wh`.

`--save FILE` writes the car for the next run, with the versions from the version list, the charge that's
left, rounded down, and the spares. The rest is as in the car's file, CAR. FILE may be CAR itself, and is
replaced whole or not at all. A unit that wasn't heard gets `"version": null`, and the car is refused until
that's filled in. A spare is saved as far as its unit acknowledged it, even if its group went back, unless
the unit has since rejected the image or been told to restart. The line before the verdict lists them:

    Loaded for next time: screen 43%, motor 100%.

FILE is refused with exit 2, before the car is touched, if:
- it's the release or a file of faults, however it's spelled or linked.
- it's a folder, or the folder that should hold it is missing or isn't a folder.

Any other failure to save, such as a full disk or a folder that you may not write, is only found after the
update. It gives exit 4, or 3 if the car isn't ready. CAR's versions may then be stale, so correct them from
the version list before the next run.

With `--save`, when no group is underway and none can start, the groups that haven't started load their
spares ahead. That needs no reserve, and goes on while more than 30 seconds are left and the charge covers
the next second. A group starts as soon as it comes to fit, and all loading ahead pauses meanwhile. A
rejected image or 30 seconds of silence ends one unit's loading ahead, though its group may still start. A
signal or a lost unit ends it for all.

## Half-changed groups come first
A group that's found with both old and new units is half changed, and the car can't be driven until its
units match again. Such groups are treated as if they were listed first. While one of them hasn't started, the
groups that aren't half changed neither start nor load ahead, for as long as:
- another half-changed group is underway, or
- a half-changed group's spare can load ahead, which it then does even if some other group would fit.

Each half-changed group starts on the second that it fits, with the whole reserve. The wait gets no line in
the news, and a skipped group holds up nothing.

## Skipping a group
`--skip GROUP` leaves a group alone for this run, and may be given several times. The name has to be
exactly one of the release's groups, and the files are still checked whole. The other groups are updated
as if the skipped ones weren't in the release, even through a skipped gateway. A skipped group's units are
listed as `skipped`, and are saved with their spares as they were read. The saved car doesn't remember the
skip. Every verdict names the skipped groups, in the release's order, before it says that it's late:

    Ready to drive. Every other group is up to date. Skipped: driving, display.

A skipped group needn't be up to date, but skipping doesn't make a car safe. If the group is half changed,
or one of its units isn't heard, the car is still not ready, and the exit code is 3:

    NOT ready to drive. Versions don't match in: driving. Skipped: driving.

## The files
All three are JSON, with whole numbers, and examples/ has one of each.

**The car** has `parked_seconds` until it's needed, and:
- a `battery` with its `charge_wh`, the `start_wh` that has to be left, and the `awake_watts` that the
  car draws during the update.
- `lines`, each with its `bytes_per_second`. A line is wired to the worker, or is behind the unit that
  it names as its `gateway`.
- `units`, each with its `line` and `version`, the `bytes_per_second` and `joules_per_mb` of writing
  to it, and its `restart_seconds`. One that `has_spare` keeps running while it loads, and goes back
  by a restart. Any other is erased by the first block, and has to be rewritten to go back.
- in a unit that `has_spare`, an optional `spare`, with an image's `version` and `bytes`, and how many of
  them are `loaded`, from 1 to `bytes`. If the unit runs its `from` version and that's its `to` image,
  loading goes on from there, with or without `--save`. Any other spare counts for nothing.

**The release** lists `groups`, most important first. Each has `changes` that take a `unit` `from` one
image `to` another, and an image has a `version` and a size in `bytes`.

**The faults** are a list of surprises for the worker. `at` is a second of the car's time. `--faults` may be
given several times, and the run is then as if all their faults were in one file. The files are checked in
the order given, and the first wrong one is named.

| `type` | Fields | What happens |
|-|-|-|
| `damaged_image` | `unit`, optional `times` | The first image that the unit receives, or the first `times`, fail their check |
| `wont_start` | `unit`, `version` | The unit doesn't come up when it restarts into that version. If the release changes the unit, a version that's neither its `from` nor its `to` is refused |
| `silence` | `unit`, `at`, optional `seconds` | It neither answers nor passes anything on, for a while or for good |
| `drain` | `at`, `watts` | Something else starts to draw on the battery |
| `early_return` | `at`, `seconds` | The driver calls, and needs the car in that many seconds |

## Fine points
**Signals.** Ctrl-C, SIGTERM or SIGHUP puts the unfinished groups back, and the program then reports and saves
as usual. It does the same when it finds that its output's reader has gone, and then exits with 141. A first
Ctrl-C changes nothing in a run that's already going back. Only a second Ctrl-C ends the run at once, with
nothing saved. Two that come within a fifth of a second count as one.

**Being late.** If the run, with its final version check, ends after the car is needed, the verdict ends with a
sentence like `Finished 0:00:30 late.` Ending on the very second isn't late, a call that comes after the run
doesn't count, and being late doesn't change the exit code.

**The charge that's set aside.** The charge for 30 seconds at the car's present draw is set aside, once for the
whole car, so that one short silence can't leave it unable to start. Starting a group, going on installing,
loading ahead and trying a unit's way back more than five times can't count on that charge, and the news shows
what's left without it. Putting back and the final version check may spend it. Longer or repeated faults can
still overdraw the charge for starting. A higher `start_wh` gives more margin.

## What's proved
The proofs are about the worker's decisions: which orders it gives each second, and how it judges the car at
the end. They hold for every car and release, whatever the units answer. They rely on some jobs that are only
tested, which the next section lists under the same headings.

- **Starts and the reserve.** A group only starts if the charge and time cover the estimates for
  installing and undoing it and all groups underway. Installing only goes on while the estimates for
  undoing them all would still fit a second later. Neither counts on the charge that's set aside. An
  estimate is the loads and restarts that are left, and a quarter more, and the one for undoing doesn't
  grow when a group turns back.
- **Half-changed groups.** The worker lists every group that isn't skipped, with the half-changed ones
  first, and otherwise in the release's order. No other group starts in a second when one half-changed group
  is left waiting and another is underway.
- **Skipping.** Just the named groups are skipped, and any other name is refused. Their units are never
  loaded, erased or restarted.
- **Giving up.** A group that's given up never turns forward again, and its units are only sent their
  old software. A group that hasn't started is sent no software but what it loads ahead.
- **Loading ahead.** It only happens when no group is underway, no half-changed group would fit, and more
  than 30 seconds are left. If another group would fit, only half-changed groups load. It erases and
  restarts no unit. It never spends the charge for starting or what's set aside, or flattens the battery.
- **Spares.** An install goes on from exactly what the spare is known to hold of the same image, and only
  switches to the spare once that's all of it. What's known is what the car's file gave or the unit
  acknowledged. It's forgotten at a rejection, a restart or a new first block.
- **Saving.** The saved text holds exactly the versions, spares and charge that it was made from.
- **Gateways.** No gateway is told to restart, or is erased, while a load is going on through it, by the
  car's own wiring. A load that's paused, or not yet resumed, doesn't count.
- **Lines.** No line is sent more in a second than it can carry.
- **Whole groups.** When the update ends, each group that started has all its units on their new
  versions, or all but the lost ones on their old. A unit only counts if it was found or heard running that
  version, and hasn't been erased or told to restart since. This doesn't hold if the battery goes flat, or
  if the program is ended at once, as by a second Ctrl-C (a fifth of a second or more after the first).
- **Lost units.** A unit is only lost when a try at going back fails, and then exactly if:
  - it's cut off by a lost gateway,
  - that was its 120th try, or its fifth to end in a rejected image or a failed start, or
  - it has had five tries, and the time or charge doesn't cover 30 seconds, another try and undoing the
    rest. That can't count on the charge that's set aside.
- **The verdict.** It's "ready" exactly when every unit was heard running, there's charge to start, and
  each group, skipped or not, is all old or all new. A ready car is "up to date" exactly when every group
  that isn't skipped is new. A group is mismatched exactly when the versions that were heard can't be all
  old or all new. Waiting to hear them never spends the charge for starting, or flattens the battery.

## What's only tested
Every proof above relies on these jobs:
- reading the files and options, and handing them to the worker.
- the simulated car, with its readings of the charge and time that are left.
- sending the orders, and matching each reply to its order.
- printing the news, the version list and the verdict, saying that it's late, and the exit code.

These parts of the rules are tested too, and not proved:
- **Starts and the reserve.** A real undo keeps to its estimate, and a group that fits does start. So it isn't
  proved that the car ends on time, or with the charge to start.
- **Half-changed groups.** The worker tells which groups are half changed, and follows its list when starting,
  sharing lines, giving up and telling the news. The others wait for a half-changed group's loading ahead, and
  wait no longer.
- **Skipping.** The other groups go just as if the skipped ones weren't in the release.
- **Giving up.** A failure or a signal makes a group give up.
- **Loading ahead.** It needs `--save`. A signal, a lost unit or a failure ends it, and otherwise it goes on.
- **Spares.** A rewrite, or a load on the way back, is whole before its restart.
- **Saving.** The right versions, spares and charge are gathered, and the rest of the car is kept as it was. The
  file is written, and the next run accepts it. The release, the faults and a wrong folder are refused.
- **Lines.** The shares are fair, fit their units and waste none of a line.
- **Whole groups.** The update comes to an end.
- **Lost units.** The worker judges rightly that a try has failed or a unit is cut off. It decides on another
  try with the right charge and time, and the right work for the other groups.
- **The verdict.** The versions that it goes by are the ones that the units gave.

The tests run whole updates of random cars of up to seven units, with every kind of fault, an
independent watch on the lines, gateways and images, and a look at what each unit really runs. They
expect that:
- every unit ends on the right version, unless it's reported lost. That takes one of the reasons
  under "Lost units" above, and failed tries which the faults explain.
- nothing is overdrawn when installs fail, drag on or are stopped, or when a drain or an early return
  leaves just enough to go back. A fault on the way back can still overdraw the charge or the time.
- one silence of under 30 seconds leaves the charge to start, in a car that could only just start a group.
- the versions that the worker collects are true, and a car that's called ready is fit to drive.
- every unit really holds what its spare is known to, and is only restarted into a new image that's whole.
- over enough short stops, each starting from the last one's saved file, every spare is filled.
- skipping groups gives the same orders and news as taking them out of the release.
- with no faults, a car that ends ready with all but its half-changed groups skipped also does with none
  skipped, and a group that fits only ever waits for a half-changed one.

Other tests lose, delay and reorder the worker's orders, mix signals, save through
links, cut the power during a save, and time cars of 1,000 units.
Indexes, arithmetic and `require` lines that the compiler can't prove safe are checked at run time.

## The code
src/main.stet connects the parts. src/setup.stet reads the options and the files, src/saving.stet checks and
writes the file for `--save`, and src/interruptions.stet catches signals.

src/worker.stet sends each second's orders as concurrent tasks, through the port in src/link.stet, to the car
in src/simulator.stet. src/update.stet and its parts in src/update/ plan them with no ports, from `schedule`
(which groups run), `rollout` (one group), `job` (one unit), `traffic` (gateways) and `lines` (shares).

A module's tests are beside it. Those in src/end_to_end/ run the whole command, with a file for each topic, and
the scripts in test/ run the built program. src/samples.tests varies the examples, and src/random_cars.tests
makes up cars. To check a change, run `stet prove --thorough`, and then `stet test --thorough --scripts`.
NOTES.md has the rules that a change must keep.
