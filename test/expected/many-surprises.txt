4 drives and 2 groups, after 40 days from 2027-02-01.

                           Without moves  With moves
Risky groups                           0           0
Groups lost                            0           0
Groups that will be lost               0           0
Drives replaced so far                 2           2
Late replacements                      3           3
Days groups were exposed              35          35
Days of drive life unused              0           0
Crew's load                           0%          0%

Surprises so far
Date        Surprise
2027-02-11  c fails
2027-02-13  c fails
2027-03-03  a fails
2027-03-03  ledger takes 1,250.5 GB a day
2027-03-05  ledger takes 0 GB a day
2027-03-08  c fails

Replacement calendar: up to 2 drives every 30 days
Visit       Drive  Wears out         Margin
2027-03-03  c      2027-02-11  20 days LATE  done
2027-03-03  a      2027-03-03        0 days  done
2027-04-02  a      2027-03-03  30 days LATE
2027-04-02  c      2027-03-08  25 days LATE
none        b      never
none        d      never

Risky groups: copies that wear out less than 30 days apart
None.

Extra wear from moving: 0 exchanges
Drive       Copied GB  Doubled GB  Extra GB  Of endurance
All drives          0           0         0        0.000%

0 crashes, and 0 proposals withdrawn.
384 messages: 0 lost, 0 repeated and 0 late.
