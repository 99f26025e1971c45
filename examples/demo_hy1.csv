BOTTLE,20270106DEMO
# A made-up cast. The flag columns are deliberately out of order.
EXPOCODE,STNNBR,CASTNO,SAMPNO,DATE,TIME,LATITUDE,LONGITUDE,CTDPRS,OXYGEN_FLAG_W,SALNTY,OXYGEN,SALNTY_FLAG_W
,,,,,,,,DBAR,,PSS-78,UMOL/KG,
99XX20260803,  1, 2,  1,20260803,0830, 63.3011, -20.0002, 1002.4,2,  34.9120,    271.3,3
99XX20260803,  1, 2,  2,20260803,0830, 63.3011, -20.0002,    5.1,9,  35.1400,-999.0000,2
END_DATA
