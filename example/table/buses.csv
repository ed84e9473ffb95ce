bus,arrival_slot,departure_slot,energy_kwh,charger_kw
E101,0,2,150,100
V7,1,2,7.22,11
