5 drives and 5 groups, after 0 days from 2027-01-01.

                           Without moves  With moves
Risky groups                           5           5
Groups lost                            0           0
Groups that will be lost               1           1
Drives replaced so far                 0           0
Late replacements                      1           1
Days groups were exposed               0           0
Days of drive life unused            270         270
Crew's load                         106%        106%

Groups that will be lost: every copy wears out before the crew comes
Date        Group
2032-06-22  archive

Replacement calendar: up to 3 drives every 30 days, with a margin of 14 days
Visit       Drive  Wears out         Margin
2027-01-01  d      2027-06-24      174 days
2027-01-01  a      2027-02-14       44 days
2027-01-01  b      2027-02-03       33 days
2027-01-31  c      2027-02-19       19 days
2032-09-01  e      2032-06-22  71 days LATE

Risky groups: copies that wear out less than 30 days apart
Group     Closest  Copies
orders   one copy  a 2027-02-14
logs     one copy  b 2027-02-03
mail     one copy  c 2027-02-19
photos   one copy  d 2027-06-24
archive  one copy  e 2032-06-22

Extra wear from moving: 0 exchanges
Drive       Copied GB  Doubled GB  Extra GB  Of endurance
All drives          0           0         0        0.000%

0 crashes, and 0 proposals withdrawn.
0 messages: 0 lost, 0 repeated and 0 late.
