2 drives and 1 group, after 70 days from 2027-02-01.

                           Without moves  With moves
Risky groups                           0           0
Groups lost                            1           1
Groups that will be lost               0           0
Drives replaced so far                 1           1
Late replacements                      2           2
Days groups were exposed              31          31
Days of drive life unused              8           8
Crew's load                           6%          6%

Surprises so far
Date        Surprise
2027-03-03  the crew doesn't come
2027-03-18  b fails

Lost groups: every copy wore out
Date        Group
2027-03-18  ledger

Replacement calendar: up to 1 drive every 30 days
Visit       Drive  Wears out         Margin
2027-04-02  a      2027-03-12  21 days LATE  done
2027-05-02  b      2027-03-18  45 days LATE
2029-12-17  a      2029-12-25        8 days

Risky groups: copies that wear out less than 30 days apart
None.

Extra wear from moving: 0 exchanges
Drive       Copied GB  Doubled GB  Extra GB  Of endurance
All drives          0           0         0        0.000%

0 crashes, and 0 proposals withdrawn.
96 messages: 0 lost, 0 repeated and 0 late.
