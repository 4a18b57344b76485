id,kind,batch,customer,sample,reason
R1-T1-A6,sample,1,Ash Farm,pré,carry-over
