0:00:00  motor: loading ahead with 6.0
0:00:40  motor: stopped answering
0:00:40  group network: started; it needs 0:01:12 and 1.9 Wh to install and undo
0:00:40  central: loading its spare with 4.1
0:01:10  central: restarting into 4.1
0:01:23  central: running 4.1
0:01:23  group network: installed
0:01:23  group doors: started; it needs 0:02:38 and 4.0 Wh to install and undo
0:01:23  door: being rewritten with 1.5
0:01:48  door: restarting into 1.5
0:01:51  door: running 1.5
0:01:51  mirror: being rewritten with 1.1
0:02:23  mirror: restarting into 1.1
0:02:25  mirror: running 1.1
0:02:25  group doors: installed
0:02:25  screen: loading ahead with 12.0
0:03:35  group driving: not started; it needs 0:04:02 and 6.6 Wh to install and undo, and has 0:00:30 and 113.6 Wh
0:03:35  group display: not started; it needs 0:09:14 and 15.0 Wh to install and undo, and has 0:00:30 and 113.6 Wh

UNIT      WAS   NOW   GROUP    STATE
central   4.0   4.1   network  up to date
screen    11.2  11.2  display  not updated
brakes    2.1   2.1   driving  MISMATCHED
steering  7.3   7.3   driving  MISMATCHED
motor     5.1   5.1   driving  MISMATCHED
door      1.4   1.5   doors    up to date
mirror    1.0   1.1   doors    up to date
lights    3.3   3.3   -        not in the release

Loaded for next time: screen 15%, motor 16%.
NOT ready to drive. Versions don't match in: driving.
