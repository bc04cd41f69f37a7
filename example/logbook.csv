pilot,date,day_landings,night_landings,instrument_check
Ann,2023-08-03,1,0,yes
Bob,2023-11-30,0,0,yes
Ann,2024-01-15,2,1,no
Ann,2024-01-15,0,2,no
Bob,2024-02-10,0,3,no
