4 drives and 2 groups, after 30 days from 2027-02-01.

                           Without moves  With moves
Risky groups                           1           1
Groups lost                            1           1
Groups that will be lost               0           0
Drives replaced so far                 1           1
Late replacements                      2           2
Days groups were exposed              21          21
Days of drive life unused             38          38
Crew's load                           8%          8%

Lost groups: every copy wore out
Date        Group
2027-02-13  ledger

Replacement calendar: up to 1 drive every 30 days
Visit            Drive  Wears out              Margin
2027-02-21       old-1  2027-02-10       11 days LATE  done
2027-03-23       old-2  2027-02-13       38 days LATE
2029-02-10       old-1  2029-03-11            29 days
day 599,999,990  cache  day 599,999,999        9 days
none             spare  never

Risky groups: copies that wear out less than 30 days apart
Group     Closest  Copies
scratch  one copy  cache day 599,999,999

Extra wear from moving: 0 exchanges
Drive       Copied GB  Doubled GB  Extra GB  Of endurance
All drives          0           0         0        0.000%

0 crashes, and 0 proposals withdrawn.
279 messages: 12 lost, 6 repeated and 28 late.
