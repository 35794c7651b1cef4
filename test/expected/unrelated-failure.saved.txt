6 drives and 3 groups, after 30 days from 2027-01-01.

                           Without moves  With moves
Risky groups                           1           0
Groups lost                            1           0
Groups that will be lost               0           0
Drives replaced so far                 0           0
Late replacements                      3           2
Days groups were exposed              40          40
Days of drive life unused              0          33
Crew's load                           3%          3%

Surprises so far
Date        Surprise
2027-01-01  c fails
2027-01-02  orders takes 500 GB a day

Replacement calendar: up to 6 drives every 90 days
Visit       Drive  Wears out         Margin
2027-04-01  c      2027-01-01  90 days LATE
2027-04-01  b      2027-01-21  70 days LATE
2030-03-16  e      2030-04-18       33 days
none        a      never
none        d      never
none        f      never

Risky groups: copies that wear out less than 30 days apart
None.

Extra wear from moving: 1 exchange
Drive       Copied GB  Doubled GB  Extra GB  Of endurance
a                  10           0        10        0.002%
e                  10           0        10        0.002%
All drives         20           0        20        0.001%

0 crashes, and 3 proposals withdrawn.
838 messages: 0 lost, 0 repeated and 0 late.
