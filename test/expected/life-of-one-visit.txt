4 drives and 2 groups, after 1 day from 2027-01-01.

                           Without moves  With moves
Risky groups                           1           0
Groups lost                            0           0
Groups that will be lost               0           0
Drives replaced so far                 0           0
Late replacements                      0           0
Days groups were exposed               0           0
Days of drive life unused             18          29
Crew's load                           1%         26%

Replacement calendar: up to 4 drives every 30 days
Visit       Drive  Wears out    Margin
2027-01-11  c      2027-01-31  20 days
2027-07-10  b      2027-07-19   9 days
none        a      never
none        d      never

Risky groups: copies that wear out less than 30 days apart
None.

Extra wear from moving: 1 exchange
Drive       Copied GB  Doubled GB  Extra GB  Of endurance
a                  10           0        10        0.002%
c                  10           0        10        0.067%
All drives         20           0        20        0.002%

0 crashes, and 1 proposal withdrawn.
38 messages: 0 lost, 0 repeated and 0 late.
