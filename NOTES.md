# Notes

## Rules that must always hold

1. My alibi is broken only when no timetabled journey fits the cited statements and the verified
   facts, counting the minutes needed to change trains. When none fits, it is broken.
2. The truth can't convict me: verified facts are true, and true statements never break an alibi.
3. The computer detective never sees my true journey, and the Sergeant knows only what's in my notes.
4. Every case starts with at least one believable false itinerary, and a way to commit the crime.
5. The suspect's real journey is one that the timetable allows, and it takes in the crime.
6. The detective gets no more questions, checks or citations than the briefing says.
7. The computer asks the question whose worst answer leaves the fewest possible journeys.
8. The Sergeant never rules out the real hour, nor says that it needs more lies than were told.
9. Every journey shown can be made, counting changes, and nothing beats one that's called the quickest.
10. Every broken alibi gets a summing-up that's true.
11. A refused reply, asking the Sergeant and going back cost me nothing, and never lose or change an
    answer. Unless I go back and make a different journey, the game goes on just as it would have.
12. As the detective, I can win every case with one well-chosen question and one check: there's a time
    such that asking about it first, `check 2` and `accuse 1 2` break the alibi.
13. The game never tells me that a statement doesn't exist when all that I named do.

## Other rules that a player would notice

### The case

- A believable false itinerary is a timetabled journey that fits the opening facts, and isn't at the
  scene on any of the five hours. Being there between the hours, or passing through, isn't the crime.
- No train calls on the hour or the half hour, so an answer is clearly a station or a train.
- A change that has exactly the station's minutes is made. The day's first train needs no change.
- Each time from 09:30 to 16:30 can be asked about once.
- The denial can't be checked, and counts against the suspect only if it's cited. A statement that's
  cited twice counts once.
- An impossible story can take four statements to show, and then can't be accused until more is said
  or found. As the suspect in case 57, `auto`, `10`, `b` and `f` give one.

### Replies

- A reply that isn't understood gets that prompt's list of commands, unless its command has a refusal of
  its own. A command is a whole word, so `routes` isn't understood. A line that's blank, or has only
  commas, just repeats the prompt.
- When the game asks which part to play, any start of a part's name will do, and "the" is passed over.
  `notes` prints the briefing again there.
- After `accuse` or `check`, "and", "statement" and "statements" are passed over. What's left has to be
  whole numbers, and just one for `check`, so "two" and "2." aren't understood.
- An answer or a ride can be a short sentence, such as "I was on train 12" or "take the 12 to Barrow".
  One that doesn't plainly name a place, such as "on a train" or "on the train to Barrow", is asked for
  again.
- `quit`, or the end of the input, leaves the case open without showing the ending, and exits with 0.

### The suspect's journey and answers

- A ride or `done` is refused if the journey then couldn't keep to the crime and the arrest, to a
  sighting, or to an answer that has to stay a lie. The refusal names the first of those that can't be
  kept to along with the ones before it. `auto` and the trains on offer allow for all three.
- The journey ends without `done` after `auto`, or when there's no further train that would be accepted.
- Any train can be taken back. With none taken, `undo` says "There's no train to take back."
- At a journey prompt, `notes` shows the real journey as far as it now goes. Above that is the briefing,
  and once the questions have begun, the statements and facts too.
- After going back, the new journey is printed, and the denial and the lists of commands aren't repeated.
  All that follows goes by the new journey, so an answer that was true can become a lie, or a lie true.
- After going back, `auto` always finishes the same rides in the same way, until the constable reports.
  A fresh draw each time would break rule 11.
- The suspect can't claim a train that wasn't running at the time. Any other impossible answer is taken
  down.
- When `hint` warns that no journey fits, it shows the innocent one that comes nearest, and names the
  statements and sightings that it leaves out.

### The computer players

- The suspect changes the rest of its story to fit a finding when it can.
- The suspect weighs ten journeys for an hour of its choosing. If none of them keeps rule 12, it makes
  any other that does, whatever its hour. A case isn't drawn again for rule 12 unless it has no such
  journey, and then it's drawn again for both parts.
- The detective asks five questions, checks, asks the sixth and checks again. When it accuses, it cites
  as few statements as will do.
- The detective's "possible journeys" are those that fit every statement and fact. Between equal
  questions, it takes the one nearest 13:00.

### The Sergeant

- A route's time is an hour or a half hour from 09:00 to 16:30, and its first train needs no change. A
  route from a station to itself is refused, as is any `route` line that doesn't name a route.
- A route from a running train is shown from the station that the train last left, and changing from it
  takes the usual minutes. A route to that same station has to ride on and come back.
- A theory fits every verified fact, and makes false each answer that found no witness. An hour with no
  such journey is ruled out. A theory's lies are the answers that it doesn't fit, and never the denial.
  Between equally few, the lowest first number is taken, then the lowest second, and so on.
- Theories still work when the questions and checks are spent. `theory` is refused without one of the
  five hours.
- Where journeys tie for a route, a theory or a summing-up, one with the fewest trains is shown.

### The ending

- If the alibi stands, the ending shows a journey that fits what was cited, and names a shortest
  citation that would have won, if there is one.
- If it's broken, the ending names the first station, if any, where an instant change of trains would
  have saved it. The summing-up's clues are the cited answers and the verified facts, including 09:00 and
  17:00, and its reason is the first of these that applies:
  1. An answer and a fact give two places at one time. The earliest such pair is named, answer first.
  2. In order of time, a clue can't be reached by any journey that keeps to all the earlier ones, the
     denial aside. For the first such, it names the clue before, the station to reach and the deadline.
     For a clue on a train, that's the station that it last left, and its departure less the minutes to
     change there. It shows the journey from 09:00 that keeps to the earlier clues and gets there
     soonest, and how late that is, or says that none could. A visit that has to be left again to keep
     to an earlier clue isn't getting there. The clue before, if it's on a train, reads "After being on
     train 34 at 12:30".
  3. The denial fails. It names the fewest hours such that every journey that fits the clues is at the
     scene on one of them, and the earliest between equals.
- If no journey fits all of the suspect's statements, the story shown is the innocent one that fits the
  most, and those left out are named.
- The ending lists the answers that were lies. If the real journey is at the scene on several of the
  hours, it names the first.
