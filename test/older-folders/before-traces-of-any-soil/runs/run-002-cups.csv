id,kind,batch,customer,sample,reading,dilution
R2-T1-A1,check,,,,,
R2-T1-A2,blank,,,,,
R2-T1-A3,sample,2,Ash Farm,N1,,1
R2-T1-A4,duplicate,2,Ash Farm,N1,,1
R2-T1-A5,sample,2,Ash Farm,N2,,1
R2-T1-A6,sample,2,Ash Farm,N3,,1
R2-T1-A7,check,,,,,
