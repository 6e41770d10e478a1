# carupdate

Updates the control units of a simulated, parked car. It loads many units at once over shared data
lines, holds gateways steady while the units behind them load, and keeps enough battery and time in
reserve to put every unfinished group back. It ends with a version list, and says whether the car is
ready to drive.

    stet release -o out/carupdate
    out/carupdate examples/car.json examples/release.json
    out/carupdate examples/car.json examples/release.json --faults examples/faults.json
    out/carupdate examples/car.json examples/release.json --speed 60

The second run, in which the motor's new software doesn't start, prints this among other lines:

    0:00:00  group driving: started; it needs 0:05:12 and 8.5 Wh to install and undo
    0:00:30  central: held steady for the units behind it
    0:02:12  group driving: going back, because motor failed
    0:03:12  group driving: put back
    0:03:12  central: restarting into 4.1

    UNIT      WAS   NOW   GROUP    STATE
    central   4.0   4.1   network  up to date
    brakes    2.0   2.0   driving  not updated

    Ready to drive. Still to be updated: driving.

The times are the car's. It runs as fast as it can, or with `--speed N` at up to N times real time,
with the same result. Ctrl-C, SIGTERM or SIGHUP puts the unfinished groups back and then reports as
usual. A second Ctrl-C ends it at once. Nothing is saved.

| Exit code | Meaning |
|-|-|
| 0 | Ready to drive, and every group is up to date |
| 1 | Ready to drive, but some groups were put back or not started |
| 2 | A wrong option or file. The car wasn't touched |
| 3 | Not ready to drive |

## The files
All three are JSON, with whole numbers, and examples/ has one of each.

**The car** has `parked_seconds` until it's needed, and:
- a `battery` with its `charge_wh`, the `start_wh` that has to be left, and the `awake_watts` that the
  car draws during the update.
- `lines`, each with its `bytes_per_second`. A line is wired to the worker, or is behind the unit that
  it names as its `gateway`.
- `units`, each with its `line` and `version`, the `bytes_per_second` and `joules_per_mb` of writing
  to it, and its `restart_seconds`. One that `has_spare` keeps running while it loads, and goes back
  by a restart. Any other is erased by the first block, and has to be rewritten to go back.

**The release** lists `groups`, most important first. Each has `changes` that take a `unit` `from` one
image `to` another, and an image has a `version` and a size in `bytes`.

**The faults** are a list of surprises for the worker. `at` is a second of the car's time.

| `type` | Fields | What happens |
|-|-|-|
| `damaged_image` | `unit`, optional `times` | The first image that the unit receives, or the first `times`, fail their check |
| `wont_start` | `unit`, `version` | The unit doesn't come up when it restarts into that version |
| `silence` | `unit`, `at`, optional `seconds` | It neither answers nor passes anything on, for a while or for good |
| `drain` | `at`, `watts` | Something else starts to draw on the battery |
| `early_return` | `at`, `seconds` | The driver calls, and needs the car in that many seconds |

## What's proved, and what's tested
Proved, for every input:
- A group is only started if the estimates for installing and undoing it and all groups underway fit
  the charge and time. No group is left installing unless the estimates for undoing them all would
  still fit a second later. Making the estimates, keeping them current and acting on these two
  decisions are only tested.
- A gateway is never marked as restarting or erased while a unit behind it is marked as loading or
  restarting, and no second's orders restart a gateway and send a block through it. Finding a unit's
  gateways, and keeping it marked from its first block to its last, are only tested.
- The shares of a line never add up to more than it can carry. Turning them into blocks, and that none
  of a line is wasted, are only tested.
- The verdict is "ready" exactly when each group's units are all on their old versions or all on their
  new, every unit is running, and there's charge to start. Collecting the units' answers and printing
  the verdict are only tested.

Only tested, on random cars with an independent watch on the lines and gateways: the update ends, a
group is installed whole or put back whole unless it reports otherwise, and the reserve really is
enough when installs fail, drag on or are stopped. Other tests lose, delay and reorder the worker's
orders, send signals, and run a car of 1,000 units. Indexes and arithmetic that the compiler can't
prove safe are checked at run time.

## The code
src/worker.stet sends each second's orders as concurrent tasks, through the port in src/link.stet, to
the car in src/simulator.stet. src/update.stet plans them with no ports, from `schedule` (which groups
run), `rollout` (one group), `job` (one unit), `traffic` (gateways) and `lines` (shares).
