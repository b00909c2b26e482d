id,product,age,smoker,amount,term
T1,term,41,no,200000,20
T2,term,43,yes,150000,5
T3,term,44,no,250000,20
T4,term,46,no,180000,6
E1,endowment,35,no,30000,10
E2,endowment,38,no,25000,20
E3,endowment,52,yes,28000,10
A1,annuity,66,no,4000,1
A2,annuity,69,no,5200,1
A3,annuity,71,yes,4400,2
