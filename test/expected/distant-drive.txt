2 drives and 2 groups, after 0 days from 2027-02-01.

                           Without moves  With moves
Risky groups                           2           2
Groups lost                            0           0
Groups that will be lost               0           0
Drives replaced so far                 0           0
Late replacements                      0           0
Days groups were exposed               0           0
Days of drive life unused             78          78
Crew's load                           6%          6%

Replacement calendar: up to 1 drive every 30 days
Visit       Drive  Wears out    Margin
2027-04-02  a      2027-05-01  29 days
2036-07-13  b      2036-08-31  49 days

Risky groups: copies that wear out less than 30 days apart
Group   Closest  Copies
ga     one copy  a 2027-05-01
gb     one copy  b 2036-08-31

Extra wear from moving: 0 exchanges
Drive       Copied GB  Doubled GB  Extra GB  Of endurance
All drives          0           0         0        0.000%

0 crashes, and 0 proposals withdrawn.
0 messages: 0 lost, 0 repeated and 0 late.
