0:00:00  motor: loading ahead with 6.0
0:01:00  central: loading ahead with 4.1
0:01:00  screen: loading ahead with 12.0
0:01:10  group driving: not started; it needs 0:02:58 and 4.8 Wh to install and undo, and has 0:00:30 and 117.3 Wh
0:01:10  group network: not started; it needs 0:01:00 and 1.6 Wh to install and undo, and has 0:00:30 and 117.3 Wh
0:01:10  group doors: not started; it needs 0:02:38 and 4.0 Wh to install and undo, and has 0:00:30 and 117.3 Wh
0:01:10  group display: not started; it needs 0:10:34 and 17.1 Wh to install and undo, and has 0:00:30 and 117.3 Wh

UNIT      WAS   NOW   GROUP    STATE
central   4.0   4.0   network  not updated
screen    11.2  11.2  display  not updated
brakes    2.1   2.1   driving  MISMATCHED
steering  7.3   7.3   driving  MISMATCHED
motor     5.1   5.1   driving  MISMATCHED
door      1.4   1.4   doors    not updated
mirror    1.0   1.0   doors    not updated
lights    3.3   3.3   -        not in the release

Loaded for next time: central 33%, screen 1%, motor 100%.
NOT ready to drive. Versions don't match in: driving.
