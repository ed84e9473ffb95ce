bus,arrival_slot,departure_slot,energy_kwh,charger_kw
E101,0,4,240,100
E102,3,5,220,150
E103,3,5,130,80
