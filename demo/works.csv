name,from,to,first_day,last_day,lower_by_c
Tamping,11m40ch,12m10ch,2026-01-01,,7
New ballast,15m40ch,16m,2026-01-01,,12
