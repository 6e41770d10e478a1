0:00:00  group network: started; it needs 0:01:12 and 1.9 Wh to install and undo
0:00:00  group doors: started; it needs 0:02:38 and 4.0 Wh to install and undo
0:00:00  central: loading its spare with 4.1
0:00:00  door: being rewritten with 1.5
0:00:25  door: restarting into 1.5
0:00:28  door: running 1.5
0:00:28  mirror: being rewritten with 1.1
0:00:30  central: held steady for the units behind it
0:01:00  central: restarting into 4.1
0:01:13  central: running 4.1
0:01:13  group network: installed
0:01:13  mirror: restarting into 1.1
0:01:15  mirror: running 1.1
0:01:15  group doors: installed
0:01:15  screen: loading ahead with 12.0
0:03:35  group display: not started; it needs 0:07:47 and 12.6 Wh to install and undo, and has 0:00:30 and 113.5 Wh

UNIT      WAS   NOW   GROUP    STATE
central   4.0   4.1   network  up to date
screen    11.2  11.2  display  not updated
brakes    2.1   2.1   driving  skipped
steering  7.3   7.3   driving  skipped
motor     5.1   5.1   driving  skipped
door      1.4   1.5   doors    up to date
mirror    1.0   1.1   doors    up to date
lights    3.3   3.3   -        not in the release

Loaded for next time: screen 31%.
NOT ready to drive. Versions don't match in: driving. Skipped: driving.
