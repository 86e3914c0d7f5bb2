Well,Contaminant,Date,Result,Unit,Qualifier,Detection Limit
MW-1,benzene,2018-04-15,0.005,mg/L,U,0.01
MW-1,benzene,2019-04-15,ND,mg/L,,0.001
MW-1,benzene,2020-04-15,0.0012,mg/L,,0.001
MW-1,benzene,2021-04-15,2.4,ug/L,B,0.5
MW-1,benzene,2022-04-15,48,ug/L,R,0.5
MW-1,benzene,2023-04-15,3.9,ug/L,,0.5
MW-1,benzene,2024-04-15,5.6,ug/L,,0.5
MW-1,benzene,2025-04-15,12,ug/L,J,0.5
