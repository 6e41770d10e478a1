0:00:00  group driving: started; it needs 0:05:12 and 8.5 Wh to install and undo
0:00:00  group network: started; it needs 0:01:12 and 1.9 Wh to install and undo
0:00:00  group doors: started; it needs 0:02:38 and 4.0 Wh to install and undo
0:00:00  group display: started; it needs 0:10:42 and 17.3 Wh to install and undo
0:00:00  motor: loading its spare with 6.0
0:00:00  central: loading its spare with 4.1
0:00:00  door: being rewritten with 1.5
0:00:00  screen: loading its spare with 12.0
0:00:25  door: restarting into 1.5
0:00:28  door: running 1.5
0:00:28  mirror: being rewritten with 1.1
0:00:30  central: held steady for the units behind it
0:01:00  brakes: being rewritten with 2.1
0:01:00  steering: being rewritten with 7.4
0:01:00  mirror: restarting into 1.1
0:01:02  mirror: running 1.1
0:01:02  group doors: installed
0:01:40  brakes: stopped answering
0:01:40  group driving: going back, because brakes failed
0:01:40  brakes: being rewritten with 2.0
0:01:40  steering: being rewritten with 7.3
0:02:10  brakes: stopped answering
0:02:10  brakes: being rewritten with 2.0
0:02:16  steering: restarting into 7.3
0:02:21  steering: running 7.3
0:02:40  brakes: stopped answering
0:02:40  brakes: being rewritten with 2.0
0:03:10  brakes: stopped answering
0:03:10  brakes: being rewritten with 2.0
0:03:40  brakes: stopped answering
0:03:40  brakes: being rewritten with 2.0
0:04:10  brakes: stopped answering
0:04:10  brakes: being rewritten with 2.0
0:05:07  brakes: restarting into 2.0
0:05:12  brakes: running 2.0
0:05:12  group driving: put back
0:05:12  central: restarting into 4.1
0:05:25  central: running 4.1
0:05:25  group network: installed
0:07:47  screen: restarting into 12.0
0:08:18  screen: running 12.0
0:08:18  group display: installed

UNIT      WAS   NOW   GROUP    STATE
central   4.0   4.1   network  up to date
screen    11.2  12.0  display  up to date
brakes    2.0   2.0   driving  not updated
steering  7.3   7.3   driving  not updated
motor     5.1   5.1   driving  not updated
door      1.4   1.5   doors    up to date
mirror    1.0   1.1   doors    up to date
lights    3.3   3.3   -        not in the release

Ready to drive. Still to be updated: driving.
