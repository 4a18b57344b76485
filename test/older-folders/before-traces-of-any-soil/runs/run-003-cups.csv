id,kind,batch,customer,sample,reading,dilution
R3-T1-A1,check,,,,,
R3-T1-A2,blank,,,,,
R3-T1-A3,sample,3,Ash Farm,N1,,1
R3-T1-A4,duplicate,3,Ash Farm,N1,,1
R3-T1-A5,sample,3,Ash Farm,N2,,1
R3-T1-A6,sample,3,Ash Farm,N3,,1
R3-T1-A7,check,,,,,
