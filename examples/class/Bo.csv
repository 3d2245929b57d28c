size,processors,seconds
1000,1,200
1000,2,101
1000,4,52
1000,8,27
1000,8,28
1000,8,33
