0:00:00  motor: loading ahead with 6.0
0:00:36  group driving: started; it needs 0:03:29 and 5.7 Wh to install and undo
0:00:36  motor: loading its spare with 6.0, from 60%
0:01:00  steering: being rewritten with 7.4
0:01:38  steering: restarting into 7.4
0:01:43  steering: running 7.4
0:01:43  motor: restarting into 6.0
0:01:50  motor: running 6.0
0:01:50  group driving: installed
0:01:50  group network: started; it needs 0:01:12 and 1.9 Wh to install and undo
0:01:50  central: loading its spare with 4.1
0:02:20  central: restarting into 4.1
0:02:33  central: running 4.1
0:02:33  group network: installed
0:02:33  screen: loading ahead with 12.0
0:03:35  group doors: not started; it needs 0:02:38 and 4.0 Wh to install and undo, and has 0:00:30 and 113.4 Wh
0:03:35  group display: not started; it needs 0:09:24 and 15.2 Wh to install and undo, and has 0:00:30 and 113.4 Wh

UNIT      WAS   NOW   GROUP    STATE
central   4.0   4.1   network  up to date
screen    11.2  11.2  display  not updated
brakes    2.1   2.1   driving  up to date
steering  7.3   7.4   driving  up to date
motor     5.1   6.0   driving  up to date
door      1.4   1.4   doors    not updated
mirror    1.0   1.0   doors    not updated
lights    3.3   3.3   -        not in the release

Loaded for next time: screen 13%.
Ready to drive. Still to be updated: doors, display.
