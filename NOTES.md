# Notes

## Open questions
SPEC.md is silent on these. Each has the answer that the program gives today.

- **What is the cautious fallback?** The desk sets a temperature. A stretch with no fresh reading is
  taken to be at that, or at its last reading if that was hotter, and always needs at least a patrol.
- **What if only some of a stretch's sensors go silent?** The fallback isn't used, but a silent
  sensor's last reading still counts, until it reports again or is taken out of sensors.csv.
- **May the operator lift a restriction that the rail still needs?** No, and there's no override.
  That includes one that only the fallback calls for.
- **Do two works on the same track add up?** No. The one that takes more off the limits decides.
- **Is there more than one track?** No. A desk is one line, and a restriction applies both ways.

## Rules that must always hold
1. Where restrictions overlap, the lowest speed applies.
2. Joining stretches into a restriction never leaves an affected yard out.
3. A stretch with no fresh reading uses the cautious fallback, and a sensor that goes silent never
   makes the rail look cooler.
4. Cooling alone never lifts a restriction. Only the operator's confirmation does.
5. A lift never takes away protection that a yard still needs.
6. Disturbed track never gets more margin than the track around it.
7. What the screen says was recorded is still there after a crash or a restart.
