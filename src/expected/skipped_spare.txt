0:00:00  group network: started; it needs 0:01:12 and 1.9 Wh to install and undo
0:00:00  central: loading its spare with 4.1
0:00:30  central: restarting into 4.1
0:00:43  central: running 4.1
0:00:43  group network: installed
0:00:43  motor: loading ahead with 6.0
0:01:43  group driving: not started; it needs 0:03:56 and 6.4 Wh to install and undo, and has 0:01:37 and 116.5 Wh
0:01:43  group doors: not started; it needs 0:02:38 and 4.0 Wh to install and undo, and has 0:01:37 and 116.5 Wh

UNIT      WAS   NOW   GROUP    STATE
central   4.0   4.1   network  up to date
screen    11.2  11.2  display  skipped
brakes    2.0   2.0   driving  not updated
steering  7.3   7.3   driving  not updated
motor     5.1   5.1   driving  not updated
door      1.4   1.4   doors    not updated
mirror    1.0   1.0   doors    not updated
lights    3.3   3.3   -        not in the release

Loaded for next time: screen 44%, motor 100%.
Ready to drive. Still to be updated: driving, doors. Skipped: display.
