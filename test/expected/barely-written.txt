3 drives and 2 groups, after 0 days from 2027-01-01.

                           Without moves  With moves
Risky groups                           1           1
Groups lost                            0           0
Groups that will be lost               0           0
Drives replaced so far                 0           0
Late replacements                      0           0
Days groups were exposed               0           0
Days of drive life unused             88          88
Crew's load                           0%          0%

Replacement calendar: up to 1 drive every 30 days
Visit            Drive  Wears out         Margin
day 599,999,940  c      day 599,999,999  59 days
day 599,999,970  b      day 599,999,999  29 days
none             a      never

Short-lived nodes: a new drive wears out before the next visit
Drive   Lasts
a      0 days

Risky groups: copies that wear out less than 30 days apart
Group    Closest  Copies
archive   0 days  b day 599,999,999, c day 599,999,999

Extra wear from moving: 0 exchanges
Drive       Copied GB  Doubled GB  Extra GB  Of endurance
All drives          0           0         0        0.000%

0 crashes, and 0 proposals withdrawn.
0 messages: 0 lost, 0 repeated and 0 late.
