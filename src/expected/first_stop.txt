0:00:00  group network: started; it needs 0:01:12 and 1.9 Wh to install and undo
0:00:00  group doors: started; it needs 0:02:38 and 4.0 Wh to install and undo
0:00:00  central: loading its spare with 4.1
0:00:00  door: being rewritten with 1.5
0:00:25  door: restarting into 1.5
0:00:28  door: running 1.5
0:00:28  mirror: being rewritten with 1.1
0:00:30  central: held steady for the units behind it
0:01:00  central: restarting into 4.1
0:01:13  central: running 4.1
0:01:13  group network: installed
0:01:13  mirror: restarting into 1.1
0:01:15  mirror: running 1.1
0:01:15  group doors: installed
0:01:15  motor: loading ahead with 6.0
0:01:15  screen: loading ahead with 12.0
0:04:30  group driving: not started; it needs 0:03:56 and 6.4 Wh to install and undo, and has 0:00:30 and 111.8 Wh
0:04:30  group display: not started; it needs 0:06:41 and 10.8 Wh to install and undo, and has 0:00:30 and 111.8 Wh

UNIT      WAS   NOW   GROUP    STATE
central   4.0   4.1   network  up to date
screen    11.2  11.2  display  not updated
brakes    2.0   2.0   driving  not updated
steering  7.3   7.3   driving  not updated
motor     5.1   5.1   driving  not updated
door      1.4   1.5   doors    up to date
mirror    1.0   1.1   doors    up to date
lights    3.3   3.3   -        not in the release

Loaded for next time: screen 43%, motor 100%.
Ready to drive. Still to be updated: driving, display.
