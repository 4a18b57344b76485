id,kind,batch,customer,sample,reason,dilution
R1-T1-A9,sample,1,Ash Farm,N3,blank failed,1
