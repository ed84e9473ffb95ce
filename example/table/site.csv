slot,capacity_kw,other_load_kw
0,300,0
1,300,100
