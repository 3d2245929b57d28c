student,size,processors,seconds
Ada,1000000,1,120.40
Ada,1000000,1,118.60
Ada,1000000,1,123.80
Ada,1000000,1,117.78
Ada,1000000,2,62.68
Ada,1000000,2,61.75
Ada,1000000,2,60.06
Ada,1000000,2,62.53
Ada,1000000,4,31.37
Ada,1000000,4,32.58
Ada,1000000,4,31.47
Ada,1000000,4,31.53
Ada,1000000,8,18.13
Ada,1000000,8,18.90
Ada,1000000,8,17.56
Ada,1000000,8,17.75
Ada,1000000,16,11.90
Ada,1000000,16,12.37
Ada,1000000,16,11.83
Ada,1000000,16,11.56
Ada,1000000,32,10.62
Ada,1000000,32,9.09
Ada,1000000,32,10.43
Ada,1000000,32,9.49
Ada,1000000,64,10.75
Ada,1000000,64,10.67
Ada,1000000,64,11.23
Ada,1000000,64,12.73
Ada,2000000,2,123.20
Ada,2000000,2,128.09
Ada,2000000,2,128.79
Ada,2000000,2,125.54
Ada,4000000,4,132.76
Ada,4000000,4,126.61
Ada,4000000,4,126.57
Ada,4000000,4,128.43
Ada,8000000,8,140.60
Ada,8000000,8,137.24
Ada,8000000,8,135.74
Ada,8000000,8,139.34
Ada,16000000,16,145.55
Ada,16000000,16,143.40
Ada,16000000,16,150.34
Ada,16000000,16,149.00
Ada,32000000,32,154.25
Ada,32000000,32,159.26
Ada,32000000,32,158.51
Ada,32000000,32,163.83
Ada,64000000,64,181.82
Ada,64000000,64,174.28
Ada,64000000,64,186.10
Ada,64000000,64,171.38
Grace,360000,4,64.40
Grace,360000,4,67.99
Grace,360000,4,61.58
Grace,360000,8,34.49
Grace,360000,8,31.97
Grace,360000,8,35.49
Grace,360000,12,25.45
Grace,360000,12,24.69
Grace,360000,12,25.89
Grace,360000,24,13.97
Grace,360000,24,14.86
Grace,360000,24,14.63
Grace,360000,48,9.71
Grace,360000,48,9.52
Grace,360000,48,10.12
Grace,360000,96,7.89
Grace,360000,96,7.33
Grace,360000,96,7.56
Grace,500000,6,57.97
