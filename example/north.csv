date,pilot,aircraft,day_landings,night_landings,instrument_check
2024-02-20,Cy,C172,1,3,yes
2024-02-27,Ann,PA28,1,0,yes
