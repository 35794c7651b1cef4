4 drives and 2 groups, after 0 days from 2027-01-01.

                           Without moves  With moves
Risky groups                           2           2
Groups lost                            0           0
Groups that will be lost               0           0
Drives replaced so far                 0           0
Late replacements                      0           0
Days groups were exposed               0           0
Days of drive life unused             67          67
Crew's load                          40%         40%

Replacement calendar: up to 10 drives every 30 days
Visit       Drive  Wears out    Margin
2027-01-01  c      2027-01-20  19 days
2027-01-01  d      2027-01-20  19 days
2027-01-01  a      2027-01-30  29 days
2027-01-31  b      2027-01-31   0 days

Short-lived nodes: a new drive wears out before the next visit
Drive    Lasts
c      19 days
d      19 days
a      29 days

Risky groups: copies that wear out less than 30 days apart
Group   Closest  Copies
orders   0 days  c 2027-01-20, d 2027-01-20
mail      1 day  a 2027-01-30, b 2027-01-31

Extra wear from moving: 0 exchanges
Drive       Copied GB  Doubled GB  Extra GB  Of endurance
All drives          0           0         0        0.000%

0 crashes, and 0 proposals withdrawn.
0 messages: 0 lost, 0 repeated and 0 late.
