6 drives and 8 groups, after 90 days from 2027-02-01.

                           Without moves  With moves
Risky groups                           4           0
Groups lost                            0           0
Groups that will be lost               0           0
Drives replaced so far                 1           1
Late replacements                      2           2
Days groups were exposed              28          28
Days of drive life unused            149          61
Crew's load                          10%         10%

Surprises so far
Date        Surprise
2027-02-21  orders-1 takes 150 GB a day
2027-03-18  ssd-2 fails
2027-03-29  the crew doesn't come
2027-04-12  ssd-3 fails

Replacement calendar: up to 1 drive every 28 days
Visit       Drive  Wears out         Margin
2027-04-26  ssd-2  2027-03-18  39 days LATE  done
2027-05-24  ssd-3  2027-04-12  42 days LATE
2029-12-03  ssd-5  2029-12-25       22 days
2030-01-28  ssd-1  2030-01-30        2 days
2030-05-20  ssd-6  2030-06-01       12 days
2030-12-02  ssd-4  2030-12-05        3 days
2033-06-13  ssd-2  2033-07-05       22 days

Risky groups: copies that wear out less than 28 days apart
None.

Extra wear from moving: 3 exchanges
Drive       Copied GB  Doubled GB  Extra GB  Of endurance
ssd-1              60           0        60        0.010%
ssd-2              80           0        80        0.013%
ssd-3              40           0        40        0.007%
ssd-4             100           0       100        0.017%
ssd-5              40           0        40        0.007%
All drives        320           0       320        0.009%

3 crashes, and 5 proposals withdrawn.
2,575 messages: 130 lost, 52 repeated and 240 late.
