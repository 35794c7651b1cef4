3 drives and 3 groups, after 1 day from 2027-02-01.

                           Without moves  With moves
Risky groups                           3           3
Groups lost                            0           0
Groups that will be lost               0           0
Drives replaced so far                 0           0
Late replacements                      2           2
Days groups were exposed               0           0
Days of drive life unused             14          14
Crew's load                          51%         51%

Replacement calendar: up to 1 drive every 60 days
Visit       Drive  Wears out         Margin
2027-02-11  c      2027-02-25       14 days
2027-04-12  b      2027-03-06  37 days LATE
2027-06-11  a      2027-03-12  91 days LATE

Risky groups: copies that wear out less than 60 days apart
Group   Closest  Copies
orders   9 days  c 2027-02-25, b 2027-03-06
users    9 days  c 2027-02-25, b 2027-03-06
mail    15 days  c 2027-02-25, a 2027-03-12

Extra wear from moving: 0 exchanges
Drive       Copied GB  Doubled GB  Extra GB  Of endurance
All drives          0           0         0        0.000%

0 crashes, and 0 proposals withdrawn.
6 messages: 0 lost, 0 repeated and 0 late.
