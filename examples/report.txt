#TYPE=EXTENDED
#OBSCODE=TST01
#SOFTWARE=Example 1.0
#DELIM=;
#DATE=JD
#OBSTYPE=CCD
#NAME;DATE;MAG;MERR;FILT;TRANS;MTYPE;CNAME;CMAG;KNAME;KMAG;AMASS;GROUP;CHART;NOTES
SS CYG;2460702.1234;11.235;0.003;V;NO;STD;105;10.593;110;11.090;1.561;na;X16382L;moon, haze
U GEM;2460702.2345;<14.5;na;V;NO;STD;ENSEMBLE;na;120;12.012;1.102;na;X16390A;na
SS CYG;2460703.1234;11.301;0.004;V;NO;STD;ENSEMBLE;10.593;110;11.088;1.498;na;X16382L;na
SS CYG;2460704.1234;11.412;0.004;V;NO;STD;105;10.601;na;na;1.475;na;X16382L;na
