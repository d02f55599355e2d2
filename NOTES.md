# Notes

## Open questions
- **Is a sample measured again after a safety stop?** The spec stops "that sample's ramp". Here that
  ends its measurement at that setting, with no second try, and it gets a new ramp at the next one.
- **May the order assume that a limit falls as temperature and field rise?** Here it does. The run
  starts at the warmest, strongest setting, so that every later ramp has a neighbor whose limit is
  a safe place to start. From a cold chamber, that costs one extra trip to the far corner.

## Rules that must always hold
1. The chamber changes only when every sample's current is confirmed to be zero.
2. A voltage above the safety limit stops that sample's ramp before any further step.
3. Readings taken while the temperature was outside its tolerance never narrow a bracket.
4. Each end of a bracket is a current that I can trust: it was really read, on that side of the limit.
5. My sample is never asked to carry more than its maximum current, and its supply is set to zero
   when its ramp ends.
6. Every sample gets an answer at every setting that I asked for: a bracket, or the reason for none.
7. One sample's trouble doesn't change another's ramp.
