0:00:00  group driving: started; it needs 0:05:12 and 8.5 Wh to install and undo
0:00:00  group network: started; it needs 0:01:12 and 1.9 Wh to install and undo
0:00:00  group doors: started; it needs 0:02:38 and 4.0 Wh to install and undo
0:00:00  group display: started; it needs 0:10:42 and 17.3 Wh to install and undo
0:00:00  motor: loading its spare with 6.0
0:00:00  central: loading its spare with 4.1
0:00:00  door: being rewritten with 1.5
0:00:00  screen: loading its spare with 12.0
0:00:25  door: restarting into 1.5
0:00:28  door: running 1.5
0:00:28  mirror: being rewritten with 1.1
0:00:30  central: held steady for the units behind it
0:01:00  brakes: being rewritten with 2.1
0:01:00  steering: being rewritten with 7.4
0:01:00  mirror: restarting into 1.1
0:01:02  mirror: running 1.1
0:01:02  group doors: installed
0:01:10  group display: going back, because only the reserve is left (0:58:50 and 0.0 Wh)
0:01:10  group display: put back
0:01:10  group network: going back, because only the reserve is left (0:58:50 and 0.0 Wh)
0:01:10  group network: put back
0:01:10  group driving: going back, because only the reserve is left (0:58:50 and 0.0 Wh)
0:01:10  brakes: being rewritten with 2.0
0:01:10  steering: being rewritten with 7.3
0:01:12  the battery is flat

UNIT      WAS   NOW      GROUP    STATE
central   4.0   unknown  network  unknown
screen    11.2  unknown  display  unknown
brakes    2.0   unknown  driving  unknown
steering  7.3   unknown  driving  unknown
motor     5.1   unknown  driving  unknown
door      1.4   unknown  doors    unknown
mirror    1.0   unknown  doors    unknown
lights    3.3   unknown  -        not in the release

NOT ready to drive. Not heard running: central, screen, brakes, steering, motor, door, mirror, lights. The battery is too low to start.
