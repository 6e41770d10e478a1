0:00:00  group doors: started; it needs 0:00:40 and 4.0 Wh to install and undo
0:00:00  door: being rewritten with 2
0:00:35  door: stopped answering
0:00:35  group doors: going back, because door failed
0:00:35  door: being rewritten with 1
0:01:05  door: stopped answering
0:01:05  door: being rewritten with 1
0:01:35  door: stopped answering
0:01:35  door: being rewritten with 1
0:02:05  door: stopped answering
0:02:05  door: being rewritten with 1
0:02:35  door: stopped answering
0:02:35  door: being rewritten with 1
0:03:05  door: stopped answering
0:03:05  door: being rewritten with 1
0:03:39  door: rejected the image
0:03:39  door: being rewritten with 1
0:03:52  door: rejected the image
0:03:52  door: being rewritten with 1
0:04:05  door: rejected the image
0:04:05  door: being rewritten with 1
0:04:18  door: rejected the image
0:04:18  door: being rewritten with 1
0:04:31  door: rejected the image
0:04:31  door: can't be brought back
0:04:31  group doors: couldn't be put back

UNIT  WAS  NOW      GROUP  STATE
door  1    unknown  doors  unknown

NOT ready to drive. Not heard running: door.
