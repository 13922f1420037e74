name,at
Ashby,10m30ch
Mill,11m70ch
Hale,13m50ch
Moor,15m60ch
Wexcombe,18m60ch
