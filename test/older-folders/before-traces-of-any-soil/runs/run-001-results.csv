id,kind,batch,customer,sample,reading,verdict,result,dilution
R1-T1-A1,check,,,,50,passed,,
R1-T1-A2,blank,,,,0,passed,,
R1-T1-A3,sample,1,Ash Farm,N1,20,accepted,22,1
R1-T1-A4,duplicate,1,Ash Farm,N1,24,passed,,1
R1-T1-A5,sample,1,Ash Farm,N2,30,accepted,33,1
R1-T1-A6,check,,,,50,passed,,
R1-T1-A7,blank,,,,6,FAILED,,
R1-T1-A8,duplicate,1,Ash Farm,N2,36,passed,,1
R1-T1-A9,sample,1,Ash Farm,N3,12,blank failed,,1
R1-T1-A10,duplicate,1,Ash Farm,N3,12,passed,,1
R1-T1-B1,check,,,,50,passed,,
