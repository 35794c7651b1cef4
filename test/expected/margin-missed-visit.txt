2 drives and 1 group, after 70 days from 2027-02-01.

                           Without moves  With moves
Risky groups                           0           0
Groups lost                            0           0
Groups that will be lost               0           0
Drives replaced so far                 1           1
Late replacements                      0           0
Days groups were exposed               0           0
Days of drive life unused             91          91
Crew's load                           6%          6%

Surprises so far
Date        Surprise
2027-03-03  the crew doesn't come

Replacement calendar: up to 1 drive every 30 days, with a margin of 30 days
Visit       Drive  Wears out    Margin
2027-04-02  a      2027-04-06   4 days  done
2027-07-01  b      2027-08-19  49 days
2029-11-17  a      2029-12-25  38 days

Risky groups: copies that wear out less than 30 days apart
None.

Extra wear from moving: 0 exchanges
Drive       Copied GB  Doubled GB  Extra GB  Of endurance
All drives          0           0         0        0.000%

0 crashes, and 0 proposals withdrawn.
140 messages: 0 lost, 0 repeated and 0 late.
