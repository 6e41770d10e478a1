0:00:00  central: loading ahead with 4.1
0:00:00  screen: loading ahead with 12.0
0:00:33  central: stopped answering
0:02:12  group both: started; it needs 0:09:08 and 14.7 Wh to install and undo
0:02:12  central: loading its spare with 4.1, from 10%
0:02:12  screen: loading its spare with 12.0, from 28%
0:07:43  central: restarting into 4.1
0:07:43  screen: restarting into 12.0
0:07:56  central: running 4.1
0:08:14  screen: running 12.0
0:08:14  group both: installed

UNIT      WAS   NOW   GROUP  STATE
central   4.0   4.1   both   up to date
screen    11.2  12.0  both   up to date
brakes    2.0   2.0   -      not in the release
steering  7.3   7.3   -      not in the release
motor     5.1   5.1   -      not in the release
door      1.4   1.4   -      not in the release
mirror    1.0   1.0   -      not in the release
lights    3.3   3.3   -      not in the release

Ready to drive. Every group is up to date.
