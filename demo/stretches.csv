name,from,to,patrol_c,slow_c,slow_mph,crawl_c,crawl_mph
Ashby Jn,10m,10m60ch,44,48,30,52,20
Mill Cutting,10m60ch,13m,46,50,60,54,20
Hale Viaduct,13m20ch,14m,47,51,60,55,20
Long Moor,14m,17m40ch,53,56,60,59,20
Wexcombe,17m40ch,20m,48,52,50,56,20
