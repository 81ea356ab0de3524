# Notes

## Open questions about the spec

None.

## Rules that must always hold

1. My alibi is broken only when no timetabled journey fits the cited statements and the verified
   facts, counting the minutes needed to change trains. When none fits, it is broken.
2. The truth can't convict me: verified facts are true, and true statements never break an alibi.
3. The computer detective never sees my true journey.
4. Every case starts with at least one believable false itinerary, and a way to commit the crime.
5. The suspect's real journey is one that the timetable allows, and it takes in the crime.
6. The detective gets no more questions, checks or citations than the briefing says.
7. The computer asks the question whose worst answer leaves the fewest possible journeys.
8. The Sergeant knows only what's in my notes, yet never rules out the real hour, nor says that it
   needs more lies than were told.
9. Every journey shown can be made, counting changes, and nothing beats one that's called the quickest.
10. Every broken alibi gets a summing-up that's true.
11. Asking the Sergeant costs nothing, and the game goes on just as if I hadn't asked.
12. Going back spends no question, and never loses or changes an answer that I've given.
13. If I make the same journey again, the game goes on just as if I hadn't gone back.
14. As the detective, I can win every case with one well-chosen question and one check: there's a time
    such that asking about it first, `check 2` and `accuse 1 2` break the alibi.
15. The game never tells me that a statement doesn't exist when all that I named do, and a reply that
    it refuses costs me nothing.

## Other rules that a player would notice

- A believable false itinerary is a timetabled journey that fits the opening facts, and isn't at the
  scene on any of the five hours. It needn't survive every check.
- An impossible story can take four statements to show, and then can't be accused until more is said
  or found. As the suspect in case 57, `auto`, `10`, `b` and `f` give one.
- The day runs from 09:00 to 17:00. Where the suspect was at those two times is verified from the
  start. Questions are about the hours and half hours in between, once each.
- No train calls on the hour or the half hour, so an answer is clearly a station or a train.
- A change that has exactly the station's minutes is made. The day's first train needs no change.
- Being at the scene between the hours, or passing through it, isn't the crime. If the real journey is
  there on several of the hours, the ending names the first.
- The crime could have been on any of the five hours, and a case has at least 40 guilty journeys and
  40 innocent ones.
- The denial can't be checked, and counts against the suspect only if it's cited.
- When the game asks which part to play, any start of a part's name will do, and "the" is passed over.
  `notes` prints the briefing again there.
- At every prompt, a reply that isn't understood gets that prompt's list of commands, unless its command
  has a refusal of its own. A line that's blank, or has only commas, just repeats the prompt.
- A statement that's cited twice counts once.
- After `accuse` or `check`, "and", "statement" and "statements" are passed over. If nothing is left, or
  a word that isn't a whole number, such as "two" or "2.", the list of commands is shown. So it is if
  `check` is given several numbers.
- The suspect can't take a ride that puts the crime or the arrest out of reach, or claim a train that
  wasn't running at the time. Any other impossible answer is taken down.
- An answer or a ride can be a short sentence, such as "I was on train 12" or "take the 12 to Barrow".
  One that doesn't plainly name a place, such as "on a train" or "on the train to Barrow", is asked for
  again.
- The secret journey ends without `done` after `auto`, or when there's no further train to take.
- If no journey fits all that's been said and verified, `hint` says so, shows the innocent one that
  comes nearest, and names the statements and sightings that it leaves out.
- The computer suspect never contradicts its own answers, and changes the rest of its story to fit a
  finding when it can.
- The computer suspect weighs ten journeys for an hour of its choosing. If none of them keeps rule 14,
  it makes any other that does, so the crime may fall on another of the five hours. Only a case with no
  such journey is drawn again, alike for both parts.
- The computer detective asks five questions, checks, asks the sixth and checks again. It accuses as
  soon as it can win, and never otherwise, citing as few statements as will do. Its "possible journeys"
  are those that fit every statement and fact, and between equal questions it takes the one nearest
  13:00.
- If no journey fits all of the suspect's statements, the ending shows the innocent one that fits the
  most, and names those left out.
- The ending lists the answers that were lies. If the alibi stands, it shows a journey that fits what
  was cited, and names a shortest citation that would have won, if there is one. If it's broken, it
  names the first station, if any, where an instant change of trains would have saved it.
- `quit`, or the end of the input, leaves the case open without showing the ending, and exits with 0.

### Going back

- At any of the Inspector's questions, and as often as the suspect likes, `undo` takes back the last
  train of the real journey and returns to the journey prompt. The detective has no `undo`.
- At a journey prompt with no train taken, `undo` says "There's no train to take back." and changes
  nothing.
- When that journey ends, it's printed and the same question is put again, without the denial or the
  lists of commands. "Really, you were", `hint`, `notes`, later checks and the ending go by the new
  journey, so an answer that was true can become a lie, or a lie true.
- While the suspect thinks back, even at the first question, `notes` prints what it does at a question,
  with the real journey as far as it now goes. Before the first question, it has just the briefing and
  the journey so far.
- Once the constable has reported, the journey has to fit the sighting, and keep false an answer that
  found no witness. Any train can still be taken back. A ride or `done` that rules this out is refused,
  and `auto`, the trains on offer and "no further train to take" all allow for it.
- Such a refusal names the first thing that can't be kept to along with those before it: the crime and
  the arrest, then the sighting, and then the answer that found no witness.
- After going back, `auto` always finishes the same rides in the same way, until the constable reports.
  A fresh draw each time would break rule 13.

### The Sergeant

- `route` works at every prompt, and uses only the timetable. Its time is an hour or a half hour from
  09:00 to 16:30, and its first train needs no change.
- A route from a running train is shown from the station that the train last left, and changing from it
  takes the usual minutes. A route to that same station has to ride on and come back.
- A route from a station to itself is refused, as is any other line whose first word is `route`.
  It's the whole word that counts, so `routes` and `theorys` get what any unknown word does.
- A theory for an hour is a timetabled journey that's at the scene then, fits every verified fact, and
  makes false each answer that found no witness. Its lies are the answers that it doesn't fit, and never
  the denial.
- The Sergeant gives the theory with the fewest lies. Between equally few, it's the one with the lowest
  first number, then the lowest second, and so on. An hour with no theory is ruled out.
- `theories` and `theory` are for the detective only, and still work when the questions and checks are
  spent. Any other line whose first word is `theory` is refused.
- In either part, a broken alibi is summed up just before the suspect's story. The clues are the cited
  answers and the verified facts, including 09:00 and 17:00. The reason is the first that applies:
  1. An answer and a fact give two places at one time. The earliest such pair is named, answer first.
  2. In order of time, a clue can't be reached by any journey that keeps to all the earlier ones, the
     denial aside. For the first such, it names the clue before, the station to reach and the deadline.
     For a clue on a train, that's the station that it last left, and its departure less the minutes to
     change there. It shows the journey from 09:00 that keeps to the earlier clues and gets there
     soonest, and how late that is, or says that none could. A visit that has to be left again to keep
     to an earlier clue isn't getting there. The clue before, if it's on a train, reads "After being on
     train 34 at 12:30".
  3. The denial fails. It names the fewest hours such that every journey that fits the clues is at the
     scene on one of them, and the earliest between equals.
- Where journeys tie for a route, a theory or a summing-up, one with the fewest trains is shown.
