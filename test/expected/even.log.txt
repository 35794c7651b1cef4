2027-02-01 00:00  ssd-1  offers sessions-1 to ssd-4 for orders-2
2027-02-01 01:00  ssd-2  offers sessions-2 to ssd-5 for orders-2
2027-02-01 01:00  ssd-1  approves: the shortfall goes from 18,816 to 7,056
2027-02-01 01:00  ssd-2  withdraws: an older exchange goes first
2027-02-01 02:00  ssd-3  offers sessions-1 to ssd-4 for orders-2
2027-02-01 02:00  ssd-4  has a whole copy of sessions-1
2027-02-01 02:00  ssd-1  discards sessions-1
2027-02-01 03:00  ssd-1  has a whole copy of orders-2
2027-02-01 03:00  ssd-3  withdraws: an older exchange goes first
2027-02-01 03:00  ssd-4  discards orders-2
2027-02-01 04:00  ssd-5  offers search-2 to ssd-2 for sessions-2
2027-02-01 05:00  ssd-6  offers search-1 to ssd-3 for sessions-1
2027-02-01 05:00  ssd-6  withdraws: an older exchange goes first
2027-02-01 06:00  ssd-5  approves: the shortfall goes from 7,056 to 784
2027-02-01 07:00  ssd-2  has a whole copy of search-2
2027-02-01 07:00  ssd-5  discards search-2
2027-02-01 08:00  ssd-5  has a whole copy of sessions-2
2027-02-01 08:00  ssd-2  discards sessions-2
2027-02-02 02:00  ssd-3  offers orders-1 to ssd-4 for sessions-2
2027-02-02 04:00  ssd-5  offers sessions-1 to ssd-2 for photos-2
2027-02-02 04:00  ssd-3  approves: the shortfall goes from 784 to 0
2027-02-02 04:00  ssd-5  withdraws: an older exchange goes first
2027-02-02 05:00  ssd-6  offers sessions-2 to ssd-1 for orders-1
2027-02-02 05:00  ssd-4  has a whole copy of orders-1
2027-02-02 05:00  ssd-3  has a whole copy of sessions-2
2027-02-02 05:00  ssd-4  discards sessions-2
2027-02-02 05:00  ssd-3  discards orders-1
2027-02-02 06:00  ssd-6  withdraws: it wouldn't improve the separation
2027-02-26 09:00  ssd-2  crashes
2027-02-27 15:00  ssd-2  restarts
2027-04-11 07:00  ssd-4  crashes
2027-04-12 02:00  ssd-5  crashes
2027-04-12 14:00  ssd-4  restarts
2027-04-13 20:00  ssd-5  restarts
