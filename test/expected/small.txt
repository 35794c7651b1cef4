4 drives and 4 groups, after 90 days from 2027-02-01.

                           Without moves  With moves
Risky groups                           4           0
Groups lost                            0           0
Groups that will be lost               0           0
Drives replaced so far                 0           0
Late replacements                      0           0
Days groups were exposed               0           0
Days of drive life unused            296         135
Crew's load                          17%         17%

Replacement calendar: up to 1 drive every 30 days
Visit       Drive  Wears out    Margin
2028-05-26  a      2028-06-14  19 days
2028-12-22  b      2029-02-19  59 days
2029-01-21  d      2029-02-19  29 days
2031-02-10  c      2031-03-10  28 days

Risky groups: copies that wear out less than 30 days apart
None.

Extra wear from moving: 1 exchange
Drive       Copied GB  Doubled GB  Extra GB  Of endurance
a                  80           0        80        0.027%
c                 200           0       200        0.067%
All drives        280           0       280        0.023%

1 crash, and 1 proposal withdrawn.
1,101 messages: 62 lost, 17 repeated and 106 late.
