name,role,station,signs_on
Ann,driver,Marlow,06:30
Bashir,driver,Marlow,08:12
Carys,driver,Marlow,10:18
Dev,driver,Marlow,17:04
Elin,driver,Marlow,17:54
Kofi,conductor,Marlow,06:30
Lena,conductor,Marlow,08:12
Mo,conductor,Marlow,09:02
Nia,conductor,Marlow,16:38
Owen,conductor,Marlow,18:20
Sam,driver,Marlow,10:00
Tess,conductor,Marlow,10:00
Uma,driver,Saltby,12:00
