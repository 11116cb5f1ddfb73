controller,programs,starts,max_minutes
Gatehouse,3,4,240
Courtyard,2,4,240
