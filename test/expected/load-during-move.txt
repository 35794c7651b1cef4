4 drives and 2 groups, after 10 days from 2027-02-01.

                           Without moves  With moves
Risky groups                           1           0
Groups lost                            0           0
Groups that will be lost               0           0
Drives replaced so far                 0           0
Late replacements                      0           0
Days groups were exposed               0           0
Days of drive life unused             32          51
Crew's load                           5%          5%

Surprises so far
Date        Surprise
2027-02-03  ledger takes 150 GB a day

Replacement calendar: up to 2 drives every 30 days
Visit       Drive  Wears out    Margin
2027-09-29  c      2027-10-25  26 days
2028-11-22  b      2028-11-29   7 days
2046-03-23  d      2046-04-01   9 days
2054-04-10  a      2054-04-19   9 days

Risky groups: copies that wear out less than 30 days apart
None.

Extra wear from moving: 1 exchange
Drive       Copied GB  Doubled GB  Extra GB  Of endurance
a                 100          40       140        0.140%
c                 100         500       600        0.600%
All drives        200         540       740        0.185%

0 crashes, and 1 proposal withdrawn.
938 messages: 0 lost, 0 repeated and 0 late.
