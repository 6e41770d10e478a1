0:00:00  group doors: started; it needs 0:00:40 and 4.0 Wh to install and undo
0:00:00  door: being rewritten with 2
0:00:13  door: restarting into 2
0:00:15  door: running 2
0:00:15  group doors: installed
0:00:15  group seats: not started; it needs 0:00:40 and 4.0 Wh to install and undo, and has 0:59:45 and 2.5 Wh

UNIT  WAS  NOW  GROUP  STATE
door  1    2    doors  up to date
seat  1    1    seats  not updated

Ready to drive. Still to be updated: seats.
