id,kind,batch,customer,sample,reading,dilution
R1-T1-A1,check,,,,,
R1-T1-A2,blank,,,,,
R1-T1-A3,sample,1,Ash Farm,N1,,1
R1-T1-A4,duplicate,1,Ash Farm,N1,,1
R1-T1-A5,sample,1,Ash Farm,N2,,1
R1-T1-A6,check,,,,,
R1-T1-A7,blank,,,,,
R1-T1-A8,duplicate,1,Ash Farm,N2,,1
R1-T1-A9,sample,1,Ash Farm,N3,,1
R1-T1-A10,duplicate,1,Ash Farm,N3,,1
R1-T1-B1,check,,,,,
