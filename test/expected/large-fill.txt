2 drives and 2 groups, after 0 days from 2027-02-01.

                           Without moves  With moves
Risky groups                           2           2
Groups lost                            0           0
Groups that will be lost               0           0
Drives replaced so far                 0           0
Late replacements                      0           0
Days groups were exposed               0           0
Days of drive life unused             38          38
Crew's load                           3%          3%

Replacement calendar: up to 1 drive every 30 days
Visit       Drive  Wears out    Margin
2027-02-01  b      2027-02-20  19 days
2032-07-04  a      2032-07-23  19 days

Risky groups: copies that wear out less than 30 days apart
Group   Closest  Copies
ga     one copy  a 2032-07-23
gb     one copy  b 2027-02-20

Extra wear from moving: 0 exchanges
Drive       Copied GB  Doubled GB  Extra GB  Of endurance
All drives          0           0         0        0.000%

0 crashes, and 0 proposals withdrawn.
0 messages: 0 lost, 0 repeated and 0 late.
