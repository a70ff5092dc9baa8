Timeline, with 5 ticks to a column
tick      0         50        100       150       200       250
backups   ....222222222222........................2222................
invoices  ....222222222222........................2222................
photos    ....11111122222222......................222.................
videos    ....1111111111222222222.....................................
. safe   1-9 or + endangered, with that many copies   0 unreachable   X lost

block     from  safe at  ticks  fewest copies  fewest racks  worst
backups     20       76     56         2 of 3        2 of 2  endangered
backups    201      217     16         2 of 3        2 of 2  endangered
invoices    20       80     60         2 of 3        2 of 2  endangered
invoices   200      218     18         2 of 3        2 of 2  endangered
photos      20       87     67         1 of 3        1 of 2  endangered
photos     200      212     12         2 of 3        1 of 2  endangered
videos      20      112     92         1 of 3        1 of 2  endangered

Blocks after 300 ticks: 5 safe, 0 endangered, 0 unreachable, 0 lost.
Retiring node w1 is empty.
