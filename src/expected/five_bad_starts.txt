0:00:00  group driving: started; it needs 0:05:12 and 8.5 Wh to install and undo
0:00:00  motor: loading its spare with 6.0
0:01:00  brakes: being rewritten with 2.1
0:01:00  steering: being rewritten with 7.4
0:01:50  steering: restarting into 7.4
0:01:55  steering: running 7.4
0:02:00  brakes: restarting into 2.1
0:02:05  brakes: didn't start
0:02:05  group driving: going back, because brakes failed
0:02:05  brakes: being rewritten with 2.0
0:02:05  steering: being rewritten with 7.3
0:02:52  steering: restarting into 7.3
0:02:57  steering: running 7.3
0:03:00  brakes: restarting into 2.0
0:03:05  brakes: didn't start
0:03:05  brakes: being rewritten with 2.0
0:03:41  brakes: restarting into 2.0
0:03:46  brakes: didn't start
0:03:46  brakes: being rewritten with 2.0
0:04:22  brakes: restarting into 2.0
0:04:27  brakes: didn't start
0:04:27  brakes: being rewritten with 2.0
0:05:03  brakes: restarting into 2.0
0:05:08  brakes: didn't start
0:05:08  brakes: being rewritten with 2.0
0:05:44  brakes: restarting into 2.0
0:05:49  brakes: didn't start
0:05:49  brakes: can't be brought back
0:05:49  group driving: couldn't be put back
0:05:49  group display: not started; the car needs repair

UNIT      WAS   NOW      GROUP    STATE
central   4.0   4.0      -        not in the release
screen    11.2  11.2     display  not updated
brakes    2.0   unknown  driving  unknown
steering  7.3   7.3      driving  unknown
motor     5.1   5.1      driving  unknown
door      1.4   1.4      -        not in the release
mirror    1.0   1.0      -        not in the release
lights    3.3   3.3      -        not in the release

NOT ready to drive. Not heard running: brakes.
