cabinet,limit_kw
C1,70
