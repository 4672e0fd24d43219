period,table,row,column,value,precision
2026Q3,Assets,cash,amount,1150000,
2026Q3,Assets,loans,amount,7420000,
2026Q3,Assets,bonds,amount,2010000,
2026Q3,Assets,total,amount,10581000,
2026Q4,Assets,cash,amount,1204000,
2026Q4,Assets,loans,amount,7668000,
2026Q4,Assets,bonds,amount,1987000,
2026Q4,Assets,other,amount,0,
2026Q4,Assets,total,amount,10860000,
2026Q4,Loans,households,gross,4310200,
2026Q4,Loans,households,impaired,86400,
2026Q4,Loans,households,net,4223900,
2026Q4,Loans,firms,gross,3275600,
2026Q4,Loans,firms,impaired,131300,
2026Q4,Loans,firms,net,3144300,
2026Q4,Loans,banks,gross,300000,
2026Q4,Loans,banks,impaired,,
2026Q4,Loans,banks,net,300000,
2026Q4,Loans,total,gross,7885800,
2026Q4,Loans,total,impaired,217700,
2026Q4,Loans,total,net,7686100,
2026Q4,Capital,tier1,value,695000,
2026Q4,Capital,leverage,value,0.064,0.0001
