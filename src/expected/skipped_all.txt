
UNIT      WAS   NOW   GROUP    STATE
central   4.1   4.1   network  skipped
screen    11.2  11.2  display  skipped
brakes    2.0   2.0   driving  skipped
steering  7.3   7.3   driving  skipped
motor     5.1   5.1   driving  skipped
door      1.4   1.4   doors    skipped
mirror    1.0   1.0   doors    skipped
lights    3.3   3.3   -        not in the release

Ready to drive. Every other group is up to date. Skipped: driving, network, doors, display.
