2 drives and 1 group, after 35 days from 2027-02-01.

                           Without moves  With moves
Risky groups                           0           0
Groups lost                            1           1
Groups that will be lost               0           0
Drives replaced so far                 1           1
Late replacements                      2           2
Days groups were exposed              22          22
Days of drive life unused              9           9
Crew's load                          25%         25%

Surprises so far
Date        Surprise
2027-02-06  ledger takes 400 GB a day

Lost groups: every copy wore out
Date        Group
2027-03-01  ledger

Replacement calendar: up to 1 drive every 30 days
Visit       Drive  Wears out         Margin
2027-03-03  a      2027-02-14  17 days LATE  done
2027-04-02  b      2027-03-01  32 days LATE
2027-10-29  a      2027-11-07        9 days

Risky groups: copies that wear out less than 30 days apart
None.

Extra wear from moving: 0 exchanges
Drive       Copied GB  Doubled GB  Extra GB  Of endurance
All drives          0           0         0        0.000%

0 crashes, and 0 proposals withdrawn.
48 messages: 0 lost, 0 repeated and 0 late.
