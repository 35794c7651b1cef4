2027-01-10 23:00  a  wears out
2027-01-10 23:00  a  had the last working copy of logs
2027-01-21 00:00  a  is replaced
2027-01-30 23:00  a  wears out
2027-01-30 23:00  a  had the last working copy of logs

1 drive and 1 group, after 35 days from 2027-01-01.

                           Without moves  With moves
Risky groups                           1           1
Groups lost                            1           1
Groups that will be lost               0           0
Drives replaced so far                 1           1
Late replacements                      2           2
Days groups were exposed               0           0
Days of drive life unused              0           0
Crew's load                         100%        100%

Lost groups: every copy wore out
Date        Group
2027-01-10  logs
2027-01-30  logs

Replacement calendar: up to 1 drive every 20 days
Visit       Drive  Wears out         Margin
2027-01-21  a      2027-01-10  11 days LATE  done
2027-02-10  a      2027-01-30  11 days LATE

Short-lived nodes: a new drive wears out before the next visit
Drive   Lasts
a      9 days

Risky groups: copies that wear out less than 20 days apart
Group   Closest  Copies
logs   one copy  a 2027-01-30

Extra wear from moving: 0 exchanges
Drive       Copied GB  Doubled GB  Extra GB  Of endurance
All drives          0           0         0        0.000%

0 crashes, and 0 proposals withdrawn.
0 messages: 0 lost, 0 repeated and 0 late.
