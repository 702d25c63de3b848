flight,arrival_delay,departure_delay
EI152,25,25
UA934,0,30
