0:00:00  group network: started; it needs 0:00:34 and 0.9 Wh to install and undo
0:00:00  group driving: started; it needs 0:05:05 and 8.3 Wh to install and undo
0:00:00  central: restarting into 4.1
0:00:13  central: running 4.1
0:00:13  group network: installed
0:00:13  motor: loading its spare with 6.0, from 10%
0:01:07  brakes: being rewritten with 2.1
0:01:07  steering: being rewritten with 7.4
0:01:57  steering: restarting into 7.4
0:02:02  steering: running 7.4
0:02:07  brakes: restarting into 2.1
0:02:12  brakes: running 2.1
0:02:12  motor: restarting into 6.0
0:02:19  motor: running 6.0
0:02:19  group driving: installed
0:02:19  group doors: started; it needs 0:02:38 and 4.0 Wh to install and undo
0:02:19  door: being rewritten with 1.5
0:02:44  door: restarting into 1.5
0:02:47  door: running 1.5
0:02:47  mirror: being rewritten with 1.1
0:03:19  mirror: restarting into 1.1
0:03:21  mirror: running 1.1
0:03:21  group doors: installed
0:03:21  group display: not started; it needs 0:10:42 and 17.3 Wh to install and undo, and has 0:03:19 and 113.8 Wh

UNIT      WAS   NOW   GROUP    STATE
central   4.0   4.1   network  up to date
screen    11.2  11.2  display  not updated
brakes    2.0   2.1   driving  up to date
steering  7.3   7.4   driving  up to date
motor     5.1   6.0   driving  up to date
door      1.4   1.5   doors    up to date
mirror    1.0   1.1   doors    up to date
lights    3.3   3.3   -        not in the release

Ready to drive. Still to be updated: display.
