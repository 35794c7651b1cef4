4 drives and 3 groups, after 0 days from 2027-02-01.

                           Without moves  With moves
Risky groups                           3           3
Groups lost                            0           0
Groups that will be lost               0           0
Drives replaced so far                 0           0
Late replacements                      0           0
Days groups were exposed               0           0
Days of drive life unused             77          77
Crew's load                         133%        133%

Replacement calendar: up to 1 drive every 30 days
Visit       Drive  Wears out    Margin
2027-03-03  a      2027-04-21  49 days
2027-04-02  b      2027-04-21  19 days
2027-05-02  c      2027-05-11   9 days
none        d      never

Risky groups: copies that wear out less than 30 days apart
Group     Closest  Copies
users    one copy  c 2027-05-11
archive  one copy  d never
orders     0 days  a 2027-04-21, b 2027-04-21

Extra wear from moving: 0 exchanges
Drive       Copied GB  Doubled GB  Extra GB  Of endurance
All drives          0           0         0        0.000%

0 crashes, and 0 proposals withdrawn.
0 messages: 0 lost, 0 repeated and 0 late.
