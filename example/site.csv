slot,capacity_kw,other_load_kw
0,300,140
1,300,90
2,300,60
3,150,50
4,300,70
5,300,120
