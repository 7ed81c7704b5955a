hour,energy_wh,irradiance_wh_m2
0,0,0
1,0,0
2,0,0
3,0,0
4,0,0
5,54,114
6,231,293
7,500,485
8,814,665
9,1116,817
10,1353,926
11,1483,983
12,1483,983
13,1353,926
14,1116,817
15,814,665
16,500,485
17,231,293
18,54,114
19,0,0
20,0,0
21,0,0
22,0,0
23,0,0
