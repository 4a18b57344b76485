id,kind,batch,customer,sample,reason,dilution
