8 drives and 6 groups, after 12 days from 2027-02-01.

                           Without moves  With moves
Risky groups                           3           3
Groups lost                            1           1
Groups that will be lost               3           3
Drives replaced so far                 0           0
Late replacements                      6           6
Days groups were exposed              25          25
Days of drive life unused             19          19
Crew's load                           3%          3%

Lost groups: every copy wore out
Date        Group
2027-02-10  gone

Groups that will be lost: every copy wears out before the crew comes
Date        Group
2027-03-02  single
2027-04-01  users
2027-04-01  logs

Replacement calendar: up to 8 drives every 30 days
Visit       Drive  Wears out         Margin
2027-04-02  a      2027-02-02  59 days LATE
2027-04-02  b      2027-02-10  51 days LATE
2027-04-02  h      2027-02-10  51 days LATE
2027-04-02  e      2027-03-02  31 days LATE
2027-04-02  c      2027-04-01    1 day LATE
2027-04-02  f      2027-04-01    1 day LATE
2027-04-02  d      2027-04-02        0 days
2032-07-04  g      2032-07-23       19 days

Risky groups: copies that wear out less than 30 days apart
Group    Closest  Copies
single  one copy  e 2027-03-02
logs    one copy  f 2027-04-01
gone      8 days  a 2027-02-02, b 2027-02-10

Extra wear from moving: 0 exchanges
Drive       Copied GB  Doubled GB  Extra GB  Of endurance
All drives          0           0         0        0.000%

0 crashes, and 0 proposals withdrawn.
574 messages: 0 lost, 0 repeated and 0 late.
