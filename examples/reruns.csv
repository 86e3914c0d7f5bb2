Well,Contaminant,Date,Result,Unit,Sample Type
Trip blank,toluene,2024-04-15,<0.5,ug/L,TB
MW-1,toluene,2019-04-15,2.8,ug/L,N
MW-1,toluene,2020-04-15,4.4,ug/L,N
MW-1,toluene,2020-04-15,<50,ug/L,DL
MW-1,toluene,2021-04-15,6,ug/L,N
MW-1,toluene,2022-04-15,7.5,ug/L,N
MW-1,toluene,2023-04-15,9,ug/L,N
MW-1,toluene,2023-04-15,<50,ug/L,DL
MW-1,toluene,2024-04-15,12,ug/L,N
