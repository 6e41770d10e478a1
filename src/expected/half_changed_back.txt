0:00:00  group driving: started; it needs 0:04:14 and 6.9 Wh to install and undo
0:00:00  motor: loading its spare with 6.0
0:01:00  steering: being rewritten with 7.4
0:01:38  steering: restarting into 7.4
0:01:43  steering: running 7.4
0:01:43  motor: restarting into 6.0
0:01:50  motor: didn't start
0:01:50  group driving: going back, because motor failed
0:01:50  brakes: being rewritten with 2.0
0:01:50  steering: being rewritten with 7.3
0:01:50  motor: restarting into 5.1
0:01:57  motor: running 5.1
0:02:37  steering: restarting into 7.3
0:02:42  steering: running 7.3
0:02:45  brakes: restarting into 2.0
0:02:50  brakes: running 2.0
0:02:50  group driving: put back

UNIT      WAS   NOW   GROUP    STATE
central   4.0   4.0   -        not in the release
screen    11.2  11.2  -        not in the release
brakes    2.1   2.0   driving  not updated
steering  7.3   7.3   driving  not updated
motor     5.1   5.1   driving  not updated
door      1.4   1.4   -        not in the release
mirror    1.0   1.0   -        not in the release
lights    3.3   3.3   -        not in the release

Ready to drive. Still to be updated: driving.
