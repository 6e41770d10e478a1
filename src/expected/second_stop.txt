0:00:00  group driving: started; it needs 0:03:56 and 6.4 Wh to install and undo
0:00:00  brakes: being rewritten with 2.1
0:00:00  steering: being rewritten with 7.4
0:00:50  steering: restarting into 7.4
0:00:55  steering: running 7.4
0:01:00  brakes: restarting into 2.1
0:01:05  brakes: running 2.1
0:01:05  motor: restarting into 6.0
0:01:12  motor: running 6.0
0:01:12  group driving: installed
0:01:12  screen: loading ahead with 12.0, from 43%
0:04:30  group display: not started; it needs 0:02:33 and 4.0 Wh to install and undo, and has 0:00:30 and 103.8 Wh

UNIT      WAS   NOW   GROUP    STATE
central   4.1   4.1   network  up to date
screen    11.2  11.2  display  not updated
brakes    2.0   2.1   driving  up to date
steering  7.3   7.4   driving  up to date
motor     5.1   6.0   driving  up to date
door      1.5   1.5   doors    up to date
mirror    1.1   1.1   doors    up to date
lights    3.3   3.3   -        not in the release

Loaded for next time: screen 87%.
Ready to drive. Still to be updated: display.
