4 drives and 2 groups, after 0 days from 2027-02-01.

                           Without moves  With moves
Risky groups                           0           0
Groups lost                            0           0
Groups that will be lost               0           0
Drives replaced so far                 0           0
Late replacements                      0           0
Days groups were exposed               0           0
Days of drive life unused            137         137
Crew's load                          13%         13%

Replacement calendar: up to 1 drive every 30 days, with a margin of 10 days
Visit       Drive  Wears out    Margin
2027-04-02  a      2027-05-17  45 days
2027-05-02  b      2027-06-05  34 days
2028-01-27  c      2028-03-06  39 days
2028-05-26  d      2028-06-14  19 days

Risky groups: copies that wear out less than 30 days apart
None.

Extra wear from moving: 0 exchanges
Drive       Copied GB  Doubled GB  Extra GB  Of endurance
All drives          0           0         0        0.000%

0 crashes, and 0 proposals withdrawn.
0 messages: 0 lost, 0 repeated and 0 late.
