zone,controller,valve,flow,days,starts,minutes,max_run,soak,max_gap
Entrance lawn,Gatehouse,1,65,Mon Wed Fri,04:30 05:15,12,12,30,
Road verge,Gatehouse,2,48,Tue Thu Sat,05:00,20,15,30,
Car park slope,Gatehouse,3,40,Mon Thu,05:00 05:40 06:20,6,6,,
Kei apple hedge,Gatehouse,4,18,Tue Fri,19:00,40,60,30,
Jacarandas,Gatehouse,5,22,Sun,20:00,90,120,60,
Sign planters,Gatehouse,6,6.5,daily,06:30,5,8,20,1
Courtyard lawn,Courtyard,1,70,Mon Wed Fri,04:30 05:10,10,12,,
Cafe lawn,Courtyard,2,55,Mon Thu,06:00,30,15,30,
Agapanthus bed,Courtyard,3,20,Tue Sat,06:00,18,20,20,
Fern border,Courtyard,4,12,daily,06:30 18:30,4,6,20,1
Herb garden,Courtyard,5,8,Mon-Sat,06:45,10,10,20,
Events field,Courtyard,6,130,Sun,04:00,45,25,40,
