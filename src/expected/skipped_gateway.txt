0:00:00  group driving: started; it needs 0:05:12 and 8.5 Wh to install and undo
0:00:00  group doors: started; it needs 0:02:38 and 4.0 Wh to install and undo
0:00:00  group display: started; it needs 0:10:42 and 17.3 Wh to install and undo
0:00:00  motor: loading its spare with 6.0
0:00:00  door: being rewritten with 1.5
0:00:00  screen: loading its spare with 12.0
0:00:25  door: restarting into 1.5
0:00:28  door: running 1.5
0:00:28  mirror: being rewritten with 1.1
0:01:00  brakes: being rewritten with 2.1
0:01:00  steering: being rewritten with 7.4
0:01:00  mirror: restarting into 1.1
0:01:02  mirror: running 1.1
0:01:02  group doors: installed
0:01:50  steering: restarting into 7.4
0:01:55  steering: running 7.4
0:02:00  brakes: restarting into 2.1
0:02:05  brakes: running 2.1
0:02:05  motor: restarting into 6.0
0:02:11  group display: going back, because only the reserve is left (0:00:30 and 115.3 Wh)
0:02:11  group display: put back
0:02:11  group driving: going back, because only the reserve is left (0:00:30 and 115.3 Wh)
0:02:11  brakes: being rewritten with 2.0
0:02:11  steering: being rewritten with 7.3
0:02:11  motor: restarting into 5.1
0:02:18  motor: running 5.1
0:02:58  steering: restarting into 7.3
0:03:03  steering: running 7.3
0:03:06  brakes: restarting into 2.0
0:03:11  brakes: running 2.0
0:03:11  group driving: put back

UNIT      WAS   NOW   GROUP    STATE
central   4.0   4.0   network  skipped
screen    11.2  11.2  display  not updated
brakes    2.0   2.0   driving  not updated
steering  7.3   7.3   driving  not updated
motor     5.1   5.1   driving  not updated
door      1.4   1.5   doors    up to date
mirror    1.0   1.1   doors    up to date
lights    3.3   3.3   -        not in the release

Ready to drive. Still to be updated: driving, display. Skipped: network. Finished 0:00:30 late.
