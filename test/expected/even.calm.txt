6 drives and 8 groups, after 90 days from 2027-02-01.

                           Without moves  With moves
Risky groups                           8           0
Groups lost                            0           0
Groups that will be lost               0           0
Drives replaced so far                 0           0
Late replacements                      0           0
Days groups were exposed               0           0
Days of drive life unused            492         110
Crew's load                          11%         10%

Replacement calendar: up to 1 drive every 28 days
Visit       Drive  Wears out    Margin
2029-09-10  ssd-1  2029-10-06  26 days
2029-12-03  ssd-3  2029-12-25  22 days
2030-04-22  ssd-2  2030-06-01  40 days
2030-05-20  ssd-5  2030-06-01  12 days
2030-12-30  ssd-6  2030-12-30   0 days
2031-06-16  ssd-4  2031-06-26  10 days

Risky groups: copies that wear out less than 28 days apart
None.

Extra wear from moving: 2 exchanges
Drive       Copied GB  Doubled GB  Extra GB  Of endurance
ssd-1              60           0        60        0.010%
ssd-3              40           0        40        0.007%
ssd-4              40           0        40        0.007%
ssd-6              80           0        80        0.013%
All drives        220           0       220        0.006%

0 crashes, and 2 proposals withdrawn.
2,784 messages: 0 lost, 0 repeated and 0 late.
