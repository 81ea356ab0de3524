# Notes

## Open questions about the spec

- **What does verifying a false answer show?** If it showed "that's a lie", the lie alone would break
  the alibi and no train would matter. So a true answer becomes a verified fact, while a false one
  finds no witness, which proves nothing. The constable then turns up where the suspect really was
  half an hour later, and that is the verified fact.
- **Does the detective know when the crime happened?** Only that it was on one of five hours. If the
  hour were known, there would be just one answer worth verifying.
- **What is a believable false itinerary?** Here it's a timetabled journey that fits the opening
  facts, and isn't at the scene on any of those five hours. It needn't survive every check.
- **How many statements may be cited?** Three, in one accusation. With no limit, citing everything
  would always be best, and the detective would never have to read the timetable.

## Rules that must always hold

1. My alibi is broken only when no timetabled journey fits the cited statements and the verified
   facts, counting the minutes needed to change trains. When none fits, it is broken.
2. The truth can't convict me: verified facts are true, and true statements never break an alibi.
3. The computer detective never sees my true journey.
4. Every case starts with at least one believable false itinerary, and a way to commit the crime.
5. The suspect's real journey is one that the timetable allows, and it takes in the crime.
6. The detective gets no more questions, checks or citations than the briefing says.
7. The computer asks the question whose worst answer leaves the fewest possible journeys.
