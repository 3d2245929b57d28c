size,processors,seconds
1000,1,102
1000,2,52
1000,4,29
1000,8,18.6
