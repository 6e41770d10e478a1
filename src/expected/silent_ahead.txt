0:00:00  motor: loading ahead with 6.0
0:00:00  screen: loading ahead with 12.0
0:00:48  group driving: started; it needs 0:04:12 and 6.8 Wh to install and undo
0:00:48  motor: loading its spare with 6.0, from 80%
0:01:00  brakes: being rewritten with 2.1
0:01:00  steering: being rewritten with 7.4
0:01:50  steering: restarting into 7.4
0:01:55  steering: running 7.4
0:02:00  brakes: restarting into 2.1
0:02:05  brakes: running 2.1
0:02:05  motor: restarting into 6.0
0:02:12  motor: running 6.0
0:02:12  group driving: installed
0:02:12  screen: loading ahead with 12.0, from 10%
0:03:00  screen: stopped answering
0:03:00  group display: not started; it needs 0:09:22 and 15.2 Wh to install and undo, and has 0:02:00 and 114.2 Wh

UNIT      WAS   NOW      GROUP    STATE
central   4.1   4.1      network  up to date
screen    11.2  unknown  display  unknown
brakes    2.0   2.1      driving  up to date
steering  7.3   7.4      driving  up to date
motor     5.1   6.0      driving  up to date
door      1.5   1.5      doors    up to date
mirror    1.1   1.1      doors    up to date
lights    3.3   3.3      -        not in the release

Loaded for next time: screen 14%.
NOT ready to drive. Not heard running: screen.
