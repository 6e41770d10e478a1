0:00:00  group driving: not started; it needs 0:05:12 and 8.5 Wh to install and undo, and has 1:00:00 and 0.0 Wh
0:00:00  group network: not started; it needs 0:01:12 and 1.9 Wh to install and undo, and has 1:00:00 and 0.0 Wh
0:00:00  group doors: not started; it needs 0:02:38 and 4.0 Wh to install and undo, and has 1:00:00 and 0.0 Wh
0:00:00  group display: not started; it needs 0:10:42 and 17.3 Wh to install and undo, and has 1:00:00 and 0.0 Wh

UNIT      WAS   NOW   GROUP    STATE
central   4.0   4.0   network  not updated
screen    11.2  11.2  display  not updated
brakes    2.0   2.0   driving  not updated
steering  7.3   7.3   driving  not updated
motor     5.1   5.1   driving  not updated
door      1.4   1.4   doors    not updated
mirror    1.0   1.0   doors    not updated
lights    3.3   3.3   -        not in the release

NOT ready to drive. The battery is too low to start.
