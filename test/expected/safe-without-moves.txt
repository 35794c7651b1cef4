4 drives and 3 groups, after 180 days from 2027-01-01.

                           Without moves  With moves
Risky groups                           2           1
Groups lost                            0           0
Groups that will be lost               0           0
Drives replaced so far                 4           4
Late replacements                      0           0
Days groups were exposed               0           0
Days of drive life unused            104         203
Crew's load                          50%         58%

Replacement calendar: up to 4 drives every 90 days
Visit       Drive  Wears out    Margin
2027-01-01  a      2027-01-20  19 days  done
2027-01-01  d      2027-02-19  49 days  done
2027-04-01  a      2027-04-30  29 days  done
2027-04-01  d      2027-04-10   9 days  done
2027-06-30  a      2027-07-29  29 days
2027-06-30  d      2027-07-09   9 days
2027-09-28  c      2027-11-26  59 days
none        b      never

Risky groups: copies that wear out less than 90 days apart
Group   Closest  Copies
orders  20 days  d 2027-07-09, a 2027-07-29

Extra wear from moving: 2 exchanges
Drive       Copied GB  Doubled GB  Extra GB  Of endurance
a                  10           0        10        0.017%
b                  20           0        20        0.067%
c                  10           0        10        0.033%
All drives         40           0        40        0.022%

0 crashes, and 0 proposals withdrawn.
2,206 messages: 0 lost, 0 repeated and 0 late.
