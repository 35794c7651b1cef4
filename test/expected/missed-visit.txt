3 drives and 1 group, after 52 days from 2027-02-01.

                           Without moves  With moves
Risky groups                           1           1
Groups lost                            0           0
Groups that will be lost               1           1
Drives replaced so far                 0           0
Late replacements                      3           3
Days groups were exposed               3           3
Days of drive life unused              0           0
Crew's load                           3%          3%

Surprises so far
Date        Surprise
2027-03-03  the crew doesn't come

Groups that will be lost: every copy wears out before the crew comes
Date        Group
2027-04-01  ledger

Replacement calendar: up to 3 drives every 30 days
Visit       Drive  Wears out         Margin
2027-04-02  a      2027-03-12  21 days LATE
2027-04-02  b      2027-03-22  11 days LATE
2027-04-02  c      2027-04-01    1 day LATE

Risky groups: copies that wear out less than 30 days apart
Group   Closest  Copies
ledger  10 days  a 2027-03-12, b 2027-03-22, c 2027-04-01

Extra wear from moving: 0 exchanges
Drive       Copied GB  Doubled GB  Extra GB  Of endurance
All drives          0           0         0        0.000%

0 crashes, and 0 proposals withdrawn.
284 messages: 0 lost, 0 repeated and 0 late.
