6 drives and 3 groups, after 2 days from 2027-01-01.

                           Without moves  With moves
Risky groups                           1           1
Groups lost                            0           0
Groups that will be lost               1           1
Drives replaced so far                 0           0
Late replacements                      2           2
Days groups were exposed               0           0
Days of drive life unused              0          60
Crew's load                           6%          6%

Surprises so far
Date        Surprise
2027-01-02  orders takes 1,000 GB a day

Groups that will be lost: every copy wears out before the crew comes
Date        Group
2027-01-11  orders

Replacement calendar: up to 6 drives every 90 days
Visit       Drive  Wears out         Margin
2027-04-01  a      2027-01-11  80 days LATE
2027-04-01  b      2027-01-11  80 days LATE
2028-06-24  c      2028-08-23       60 days
none        d      never
none        e      never
none        f      never

Risky groups: copies that wear out less than 30 days apart
Group   Closest  Copies
orders   0 days  a 2027-01-11, b 2027-01-11

Extra wear from moving: 1 exchange, 1 still under way
Drive       Copied GB  Doubled GB  Extra GB  Of endurance
a                  10           0        10        0.002%
c                  47       1,200     1,247        0.208%
All drives         57       1,200     1,257        0.035%

0 crashes, and 1 proposal withdrawn.
299 messages: 0 lost, 0 repeated and 0 late.
