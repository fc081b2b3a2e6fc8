Grade,From
4,0
5,18
6,25
7,32
8,39
9,46
10,53
