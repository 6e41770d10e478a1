0:00:00  group display: started; it needs 0:02:33 and 4.0 Wh to install and undo
0:00:00  screen: loading its spare with 12.0, from 87%
0:00:59  screen: restarting into 12.0
0:01:30  screen: running 12.0
0:01:30  group display: installed

UNIT      WAS   NOW   GROUP    STATE
central   4.1   4.1   network  up to date
screen    11.2  12.0  display  up to date
brakes    2.1   2.1   driving  up to date
steering  7.4   7.4   driving  up to date
motor     6.0   6.0   driving  up to date
door      1.5   1.5   doors    up to date
mirror    1.1   1.1   doors    up to date
lights    3.3   3.3   -        not in the release

Ready to drive. Every group is up to date.
