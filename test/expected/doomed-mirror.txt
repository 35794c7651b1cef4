2 drives and 1 group, after 0 days from 2027-02-01.

                           Without moves  With moves
Risky groups                           0           0
Groups lost                            0           0
Groups that will be lost               1           1
Drives replaced so far                 0           0
Late replacements                      2           2
Days groups were exposed               0           0
Days of drive life unused              0           0
Crew's load                           3%          3%

Groups that will be lost: every copy wears out before the crew comes
Date        Group
2027-03-22  ledger

Replacement calendar: up to 2 drives every 30 days
Visit       Drive  Wears out         Margin
2027-05-12  a      2027-02-10  91 days LATE
2027-05-12  b      2027-03-22  51 days LATE

Risky groups: copies that wear out less than 30 days apart
None.

Extra wear from moving: 0 exchanges
Drive       Copied GB  Doubled GB  Extra GB  Of endurance
All drives          0           0         0        0.000%

0 crashes, and 0 proposals withdrawn.
0 messages: 0 lost, 0 repeated and 0 late.
