well,contaminant,date,result,unit
MW-1,benzene,2018-04-15,<10,ug/L
MW-1,benzene,2019-04-15,<1,ug/L
MW-1,benzene,2020-04-15,1.2,ug/L
MW-1,benzene,2021-04-15,2.5,ug/L
MW-1,benzene,2022-04-15,2.1,ug/L
MW-1,benzene,2023-04-15,3.8,ug/L
MW-1,benzene,2024-04-15,5.6,ug/L
MW-1,benzene,2025-04-15,7.4,ug/L
MW-1,arsenic,2018-04-15,4.1,ug/L
MW-1,arsenic,2019-04-15,3.6,ug/L
MW-1,arsenic,2020-04-15,4.4,ug/L
MW-1,arsenic,2021-04-15,3.9,ug/L
MW-1,arsenic,2022-04-15,4.1,ug/L
MW-1,arsenic,2023-04-15,3.5,ug/L
MW-1,arsenic,2024-04-15,4.6,ug/L
MW-1,arsenic,2025-04-15,3.8,ug/L
MW-2,benzene,2018-04-15,<10,ug/L
MW-2,benzene,2019-04-15,<5,ug/L
MW-2,benzene,2020-04-15,<5,ug/L
MW-2,benzene,2021-04-15,<2,ug/L
MW-2,benzene,2022-04-15,<1,ug/L
MW-2,benzene,2023-04-15,<1,ug/L
MW-2,benzene,2024-04-15,0.6,ug/L
MW-2,benzene,2025-04-15,<0.5,ug/L
