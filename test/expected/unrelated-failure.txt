6 drives and 3 groups, after 1 day from 2027-01-01.

                           Without moves  With moves
Risky groups                           0           0
Groups lost                            0           0
Groups that will be lost               0           0
Drives replaced so far                 0           0
Late replacements                      1           1
Days groups were exposed               1           1
Days of drive life unused              0           0
Crew's load                           0%          0%

Surprises so far
Date        Surprise
2027-01-01  c fails

Replacement calendar: up to 6 drives every 90 days
Visit       Drive  Wears out         Margin
2027-04-01  c      2027-01-01  90 days LATE
none        a      never
none        b      never
none        d      never
none        e      never
none        f      never

Risky groups: copies that wear out less than 30 days apart
None.

Extra wear from moving: 0 exchanges
Drive       Copied GB  Doubled GB  Extra GB  Of endurance
All drives          0           0         0        0.000%

0 crashes, and 0 proposals withdrawn.
30 messages: 0 lost, 0 repeated and 0 late.
