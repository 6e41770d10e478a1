0:00:00  group driving: started; it needs 0:03:56 and 6.4 Wh to install and undo
0:00:00  group doors: started; it needs 0:02:38 and 4.0 Wh to install and undo
0:00:00  group display: started; it needs 0:06:32 and 10.5 Wh to install and undo
0:00:00  brakes: being rewritten with 2.1
0:00:00  steering: being rewritten with 7.4
0:00:00  door: being rewritten with 1.5
0:00:00  screen: loading its spare with 12.0, from 44%
0:00:25  door: restarting into 1.5
0:00:28  door: running 1.5
0:00:28  mirror: being rewritten with 1.1
0:00:50  steering: restarting into 7.4
0:00:55  steering: running 7.4
0:01:00  brakes: restarting into 2.1
0:01:00  mirror: restarting into 1.1
0:01:02  mirror: running 1.1
0:01:02  group doors: installed
0:01:05  brakes: running 2.1
0:01:05  motor: restarting into 6.0
0:01:12  motor: running 6.0
0:01:12  group driving: installed
0:04:13  screen: restarting into 12.0
0:04:44  screen: running 12.0
0:04:44  group display: installed

UNIT      WAS   NOW   GROUP    STATE
central   4.1   4.1   network  up to date
screen    11.2  12.0  display  up to date
brakes    2.0   2.1   driving  up to date
steering  7.3   7.4   driving  up to date
motor     5.1   6.0   driving  up to date
door      1.4   1.5   doors    up to date
mirror    1.0   1.1   doors    up to date
lights    3.3   3.3   -        not in the release

Ready to drive. Every group is up to date.
