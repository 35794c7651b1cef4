4 drives and 2 groups, after 1 day from 2027-01-01.

                           Without moves  With moves
Risky groups                           1           0
Groups lost                            0           0
Groups that will be lost               0           0
Drives replaced so far                 0           0
Late replacements                      0           0
Days groups were exposed               0           0
Days of drive life unused             58         118
Crew's load                          50%         27%

Replacement calendar: up to 4 drives every 90 days
Visit       Drive  Wears out    Margin
2027-01-31  b      2027-03-01  29 days
2030-01-15  c      2030-04-14  89 days
none        a      never
none        d      never

Short-lived nodes: a new drive wears out before the next visit
Drive    Lasts
b      59 days

Risky groups: copies that wear out less than 90 days apart
None.

Extra wear from moving: 1 exchange
Drive       Copied GB  Doubled GB  Extra GB  Of endurance
a                  10           0        10        0.033%
c                  10           0        10        0.002%
All drives         20           0        20        0.002%

0 crashes, and 1 proposal withdrawn.
38 messages: 0 lost, 0 repeated and 0 late.
