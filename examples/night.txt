#TYPE=EXTENDED
#OBSCODE=TST01
#SOFTWARE=Example 1.0
#DELIM=,
#DATE=JD
SS CYG,2460702.1201,11.235,0.003,V,NO,STD,105,10.593,110,11.093,1.561,na,X16382L,na
SS CYG,2460702.1202,1.241,0.003,V,NO,STD,105,10.593,110,11.089,1.560,na,X16382L,na
SS CYG,2460702.1203,11.238,0.003,V,NO,STD,105,10.593,110,12.393,1.559,na,X16382L,na
SS CYG,2460702.1204,11.244,0.003,V,NO,STD,105,10.593,110,11.095,1.558,na,X16382L,na
SS CYG,2460702.1204,11.244,0.003,V,NO,STD,105,10.593,110,11.095,1.558,na,X16382L,na
U GEM,2460702.2345,14.5,0.020,V,NO,STD,ENSEMBLE,na,120,12.012,1.102,na,X16390A,na
U GEM,2460702.2345,<14.5,na,V,NO,STD,ENSEMBLE,na,120,12.012,1.102,na,X16390A,na
Z CAM,2460702.3456,<13.5,na,V,NO,STD,ENSEMBLE,na,114,11.402,1.310,na,X16401C,na
