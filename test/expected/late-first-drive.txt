2 drives and 2 groups, after 0 days from 2027-02-01.

                           Without moves  With moves
Risky groups                           2           2
Groups lost                            0           0
Groups that will be lost               1           1
Drives replaced so far                 0           0
Late replacements                      1           1
Days groups were exposed               0           0
Days of drive life unused             59          59
Crew's load                         108%        108%

Groups that will be lost: every copy wears out before the crew comes
Date        Group
2027-02-20  ga

Replacement calendar: up to 1 drive every 90 days
Visit       Drive  Wears out         Margin
2027-03-03  a      2027-02-20  11 days LATE
2029-05-21  b      2029-07-19       59 days

Risky groups: copies that wear out less than 90 days apart
Group   Closest  Copies
ga     one copy  a 2027-02-20
gb     one copy  b 2029-07-19

Extra wear from moving: 0 exchanges
Drive       Copied GB  Doubled GB  Extra GB  Of endurance
All drives          0           0         0        0.000%

0 crashes, and 0 proposals withdrawn.
0 messages: 0 lost, 0 repeated and 0 late.
