# Notes

## Open questions about the spec

- **What does verifying a false answer show?** If it showed "that's a lie", the lie alone would break
  the alibi and no train would matter. So a true answer becomes a verified fact, while a false one
  finds no witness, which proves nothing. The constable then turns up where the suspect really was
  half an hour later, and that is the verified fact.
- **Does the detective know when the crime happened?** Only that it was on one of five hours. If the
  hour were known, there would be just one answer worth verifying.
- **What is a believable false itinerary?** Here it's a timetabled journey that fits the opening
  facts, and isn't at the scene on any of those five hours. It needn't survive every check.
- **How many statements may be cited?** Three, in one accusation. With no limit, citing everything
  would always be best, and the detective would never have to read the timetable. The price is that an
  impossible story can need four, and then can't be accused until more is said or found. As the
  suspect in case 57, `auto`, `10`, `b` and `f` give one.
- **Must the detective always be able to win?** Not here. The computer suspect only prefers a journey
  that a check could catch, and in about one case in 5,000 it settles for one that none can, such as
  case 1646. The alternative is to have it look further, and to draw the case again if that fails,
  which would change what a few case numbers give.

## Rules that must always hold

1. My alibi is broken only when no timetabled journey fits the cited statements and the verified
   facts, counting the minutes needed to change trains. When none fits, it is broken.
2. The truth can't convict me: verified facts are true, and true statements never break an alibi.
3. The computer detective never sees my true journey.
4. Every case starts with at least one believable false itinerary, and a way to commit the crime.
5. The suspect's real journey is one that the timetable allows, and it takes in the crime.
6. The detective gets no more questions, checks or citations than the briefing says.
7. The computer asks the question whose worst answer leaves the fewest possible journeys.

## Other rules that a player would notice

- The day runs from 09:00 to 17:00. Where the suspect was at those two times is verified from the
  start. Questions are about the hours and half hours in between, once each.
- No train calls on the hour or the half hour, so an answer is clearly a station or a train.
- A change that has exactly the station's minutes is made. The day's first train needs no change.
- Being at the scene between the hours, or passing through it, isn't the crime. If the real journey is
  there on several of the hours, the ending names the first.
- The crime could have been on any of the five hours, and a case has at least 40 guilty journeys and
  40 innocent ones.
- The denial can't be checked, and counts against the suspect only if it's cited.
- A command that's refused costs nothing. A statement that's cited twice counts once.
- The suspect can't take a ride that puts the crime or the arrest out of reach, or claim a train that
  wasn't running at the time. Any other impossible answer is taken down.
- An answer or a ride can be a short sentence, such as "I was on train 12" or "take the 12 to Barrow".
  One that doesn't plainly name a place, such as "on a train" or "on the train to Barrow", is asked for
  again.
- The secret journey ends without `done` after `auto`, or when there's no further train to take.
- If no journey fits all that's been said and verified, `hint` says so, shows the innocent one that
  comes nearest, and names the statements and sightings that it leaves out.
- The computer suspect never contradicts its own answers, and changes the rest of its story to fit a
  finding when it can. It prefers a journey on which one well-chosen check would catch it.
- The computer detective asks five questions, checks, asks the sixth and checks again. It accuses as
  soon as it can win, and never otherwise, citing as few statements as will do. Its "possible journeys"
  are those that fit every statement and fact, and between equal questions it takes the one nearest
  13:00.
- If no journey fits all of the suspect's statements, the ending shows the innocent one that fits the
  most, and names those left out.
- The ending lists the answers that were lies. If the alibi stands, it shows a journey that fits what
  was cited, and names a shortest citation that would have won, if there is one. If it's broken, it
  names the first station, if any, where an instant change of trains would have saved it.
- `quit`, or the end of the input, leaves the case open without showing the ending, and exits with 0.
