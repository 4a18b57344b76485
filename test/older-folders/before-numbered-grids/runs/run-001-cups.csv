id,kind,batch,customer,sample,reading
R1-T1-A1,check,,,,
R1-T1-A2,blank,,,,
R1-T1-A3,sample,1,Ash Farm,N1,
R1-T1-A4,duplicate,1,Ash Farm,N1,
"R1-T1-A5","sample","1","Ash Farm","'+N",""
R1-T1-A6,sample,1,Ash Farm,pré,
R1-T1-A7,check,,,,
