bus,arrival_slot,departure_slot,energy_kwh,charger_kw,cabinet
E1,0,2,80,100,C1
E2,0,2,80,100,C1
