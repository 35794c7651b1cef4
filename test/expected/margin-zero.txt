2 drives and 1 group, after 0 days from 2027-02-01.

                           Without moves  With moves
Risky groups                           0           0
Groups lost                            0           0
Groups that will be lost               0           0
Drives replaced so far                 0           0
Late replacements                      0           0
Days groups were exposed               0           0
Days of drive life unused             23          23
Crew's load                           6%          6%

Replacement calendar: up to 1 drive every 30 days
Visit       Drive  Wears out    Margin
2027-04-02  a      2027-04-06   4 days
2027-07-31  b      2027-08-19  19 days

Risky groups: copies that wear out less than 30 days apart
None.

Extra wear from moving: 0 exchanges
Drive       Copied GB  Doubled GB  Extra GB  Of endurance
All drives          0           0         0        0.000%

0 crashes, and 0 proposals withdrawn.
0 messages: 0 lost, 0 repeated and 0 late.
