id,kind,batch,customer,sample,reading,verdict,result
R1-T1-A1,check,,,,50,passed,
"R1-T1-A2","blank","","","","-0.1","passed",""
R1-T1-A3,sample,1,Ash Farm,N1,20,accepted,20
R1-T1-A4,duplicate,1,Ash Farm,N1,21,passed,
"R1-T1-A5","sample","1","Ash Farm","'+N","340","accepted","340"
R1-T1-A6,sample,1,Ash Farm,pré,1.9,carry-over,
R1-T1-A7,check,,,,52,passed,
