0:00:00  group doors: started; it needs 0:02:01 and 3.1 Wh to install and undo
0:00:00  mirror: being rewritten with 1.1
0:00:32  mirror: restarting into 1.1
0:00:34  mirror: running 1.1
0:00:34  group doors: installed
0:00:34  group driving: started; it needs 0:04:14 and 6.9 Wh to install and undo
0:00:34  motor: loading its spare with 6.0
0:01:34  steering: being rewritten with 7.4
0:02:12  steering: restarting into 7.4
0:02:17  steering: running 7.4
0:02:17  motor: restarting into 6.0
0:02:24  motor: running 6.0
0:02:24  group driving: installed
0:02:24  group network: started; it needs 0:01:12 and 1.9 Wh to install and undo
0:02:24  central: loading its spare with 4.1
0:02:54  central: restarting into 4.1
0:03:07  central: running 4.1
0:03:07  group network: installed
0:03:07  group display: not started; it needs 0:10:42 and 17.3 Wh to install and undo, and has 0:01:45 and 114.3 Wh

UNIT      WAS   NOW   GROUP    STATE
central   4.0   4.1   network  up to date
screen    11.2  11.2  display  not updated
brakes    2.1   2.1   driving  up to date
steering  7.3   7.4   driving  up to date
motor     5.1   6.0   driving  up to date
door      1.5   1.5   doors    up to date
mirror    1.0   1.1   doors    up to date
lights    3.3   3.3   -        not in the release

Ready to drive. Still to be updated: display.
