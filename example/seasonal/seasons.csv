season,starts
Quiet,12-27
Busy,11-15
