bus,arrival_slot,departure_slot,energy_kwh,charger_kw
E101,0,4,240,100
E102,1,6,300,150
E103,3,5,130,80
