# Notes

## Open questions about the spec
- **What if a condition is both started and ended on one day?** Notes have no time of day, so the
  start wins. A vendor who hands in a badge and gets a new one keeps their standing.
- **Which spot?** A vendor has a claim to a spot or doesn't, and the spot's name is only a remark. So
  if a late note restores a claim to a spot that has been given to someone else, staff have to notice.
- **Are the rules part of what the office knew?** They aren't dated here. Today's rules are applied to
  every day, so editing them can change the answers about the past.
- **Can a wrong note be corrected?** The spec doesn't say. It can be withdrawn by a later note, which
  leaves what was known before then as it was.

## Rules that must always hold
1. What I hold, I keep until an event or a stated lapse ends it.
2. My periods of one condition never overlap.
3. A late note counts from the day that it happened, just as if it had come in on time.
4. Asking what the office knew on a date ignores everything that was recorded after that date.
5. I never lose a day because an absence was agreed or a sale was noted, if all that the rules have
   those do is pause or renew a lapse.
6. When a note changes my standing, staff are shown exactly the days that I gain and lose.
7. A note that was recorded is never lost or altered.
