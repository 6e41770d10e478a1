0:00:00  group driving: started; it needs 0:05:12 and 8.5 Wh to install and undo
0:00:00  group network: started; it needs 0:01:12 and 1.9 Wh to install and undo
0:00:00  motor: loading its spare with 6.0
0:00:00  central: loading its spare with 4.1
0:00:30  central: held steady for the units behind it
0:01:00  brakes: being rewritten with 2.1
0:01:00  steering: being rewritten with 7.4
0:01:50  steering: restarting into 7.4
0:01:55  steering: running 7.4
0:02:00  brakes: restarting into 2.1
0:02:05  brakes: running 2.1
0:02:05  motor: restarting into 6.0
0:02:12  motor: running 6.0
0:02:12  group driving: installed
0:02:12  central: restarting into 4.1
0:02:25  central: running 4.1
0:02:25  group network: installed

UNIT      WAS   NOW      GROUP    STATE
central   4.0   4.1      network  up to date
screen    11.2  11.2     display  skipped
brakes    2.0   2.1      driving  up to date
steering  7.3   7.4      driving  up to date
motor     5.1   6.0      driving  up to date
door      1.4   1.4      doors    skipped
mirror    1.0   1.0      doors    skipped
lights    3.3   unknown  -        not in the release

NOT ready to drive. Not heard running: lights. Skipped: doors, display.
