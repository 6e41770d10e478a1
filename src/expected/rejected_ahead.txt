0:00:00  group network: started; it needs 0:01:12 and 1.9 Wh to install and undo
0:00:00  central: loading its spare with 4.1
0:00:30  central: restarting into 4.1
0:00:43  central: running 4.1
0:00:43  group network: installed
0:00:43  group doors: started; it needs 0:02:38 and 4.0 Wh to install and undo
0:00:43  door: being rewritten with 1.5
0:01:08  door: restarting into 1.5
0:01:11  door: running 1.5
0:01:11  mirror: being rewritten with 1.1
0:01:43  mirror: restarting into 1.1
0:01:45  mirror: running 1.1
0:01:45  group doors: installed
0:01:45  motor: loading ahead with 6.0
0:01:45  screen: loading ahead with 12.0
0:02:45  motor: rejected the image
0:03:15  group driving: not started; it needs 0:05:12 and 8.5 Wh to install and undo, and has 0:56:45 and 0.0 Wh
0:03:15  group display: not started; it needs 0:08:52 and 14.4 Wh to install and undo, and has 0:56:45 and 0.0 Wh

UNIT      WAS   NOW   GROUP    STATE
central   4.0   4.1   network  up to date
screen    11.2  11.2  display  not updated
brakes    2.0   2.0   driving  not updated
steering  7.3   7.3   driving  not updated
motor     5.1   5.1   driving  not updated
door      1.4   1.5   doors    up to date
mirror    1.0   1.1   doors    up to date
lights    3.3   3.3   -        not in the release

Loaded for next time: screen 19%.
Ready to drive. Still to be updated: driving, display.
