0:00:00  group driving: started; it needs 0:05:12 and 8.5 Wh to install and undo
0:00:00  group network: started; it needs 0:01:12 and 1.9 Wh to install and undo
0:00:00  group doors: started; it needs 0:02:38 and 4.0 Wh to install and undo
0:00:00  group display: started; it needs 0:10:42 and 17.3 Wh to install and undo
0:00:00  motor: loading its spare with 6.0
0:00:00  central: loading its spare with 4.1
0:00:00  door: being rewritten with 1.5
0:00:00  screen: loading its spare with 12.0
0:00:25  door: rejected the image
0:00:25  group doors: going back, because door failed
0:00:25  door: being rewritten with 1.4
0:00:30  central: held steady for the units behind it
0:00:49  door: restarting into 1.4
0:00:52  door: running 1.4
0:00:52  group doors: put back
0:01:00  brakes: being rewritten with 2.1
0:01:00  steering: being rewritten with 7.4
0:01:50  steering: restarting into 7.4
0:01:55  steering: running 7.4
0:02:00  brakes: restarting into 2.1
0:02:05  brakes: running 2.1
0:02:05  motor: restarting into 6.0
0:02:12  motor: didn't start
0:02:12  group driving: going back, because motor failed
0:02:12  brakes: being rewritten with 2.0
0:02:12  steering: being rewritten with 7.3
0:02:12  motor: restarting into 5.1
0:02:19  motor: running 5.1
0:02:59  steering: restarting into 7.3
0:03:04  steering: running 7.3
0:03:07  brakes: restarting into 2.0
0:03:12  brakes: running 2.0
0:03:12  group driving: put back
0:03:12  central: restarting into 4.1
0:03:25  central: running 4.1
0:03:25  group network: installed
0:07:48  screen: restarting into 12.0
0:08:19  screen: running 12.0
0:08:19  group display: installed

UNIT      WAS   NOW   GROUP    STATE
central   4.0   4.1   network  up to date
screen    11.2  12.0  display  up to date
brakes    2.0   2.0   driving  not updated
steering  7.3   7.3   driving  not updated
motor     5.1   5.1   driving  not updated
door      1.4   1.4   doors    not updated
mirror    1.0   1.0   doors    not updated
lights    3.3   3.3   -        not in the release

Ready to drive. Still to be updated: driving, doors.
