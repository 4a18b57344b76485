id,kind,batch,customer,sample,reading,verdict,result,dilution
R2-T1-A1,check,,,,50,passed,,
R2-T1-A2,blank,,,,0,passed,,
R2-T1-A3,sample,2,Ash Farm,N1,20,accepted,20,1
R2-T1-A4,duplicate,2,Ash Farm,N1,21,passed,,1
R2-T1-A5,sample,2,Ash Farm,N2,99,accepted,99,1
R2-T1-A6,sample,2,Ash Farm,N3,1,accepted,1,1
R2-T1-A7,check,,,,50,passed,,
