0:00:00  group doors: started; it needs 0:01:12 and 1.9 Wh to install and undo
0:00:00  group mirrors: started; it needs 0:01:26 and 2.2 Wh to install and undo
0:00:00  door: being rewritten with 1.5
0:00:25  door: rejected the image
0:00:25  group doors: going back, because door failed
0:00:25  door: being rewritten with 1.4
0:00:49  door: rejected the image
0:00:49  door: being rewritten with 1.4
0:01:13  door: rejected the image
0:01:13  door: being rewritten with 1.4
0:01:37  door: rejected the image
0:01:37  door: being rewritten with 1.4
0:02:01  door: rejected the image
0:02:01  door: being rewritten with 1.4
0:02:25  door: rejected the image
0:02:25  door: can't be brought back
0:02:25  group doors: couldn't be put back
0:02:25  mirror: is cut off by a lost gateway
0:02:25  group mirrors: going back, because mirror failed
0:02:25  group mirrors: put back

UNIT      WAS   NOW      GROUP    STATE
central   4.0   4.0      -        not in the release
screen    11.2  11.2     -        not in the release
brakes    2.0   2.0      -        not in the release
steering  7.3   7.3      -        not in the release
motor     5.1   5.1      -        not in the release
door      1.4   unknown  doors    unknown
mirror    1.0   unknown  mirrors  unknown
lights    3.3   3.3      -        not in the release

NOT ready to drive. Not heard running: door, mirror.
