id,kind,batch,customer,sample,reading
R3-T1-A1,check,,,,
R3-T1-A2,blank,,,,
R3-T1-A3,sample,1,Ash Farm,pré,
R3-T1-A4,duplicate,1,Ash Farm,pré,
R3-T1-A5,check,,,,
