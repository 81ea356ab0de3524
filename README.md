# The Timetable Alibi

A duel of questions for the terminal. Each case has its own railway timetable and its own crime. The
suspect secretly makes a real journey, and lies about it. The detective can verify only two answers,
and wins by citing statements that no sequence of trains could connect. You take either part, and the
computer takes the other. The ending shows the suspect's story and what really happened.

    stet build
    tmp/main                            # a random case
    tmp/main --case 2 --as detective    # a case's number always gives the same case

## Playing

The crime was committed as the station clock struck 11:00, 12:00, 13:00, 14:00 or 15:00. Statement 1
is the suspect's denial of being there on any of those hours. The detective has six questions, two
checks, and one accusation that cites up to three statements. Verified facts always count.

Checking a true answer confirms it. Checking a false one finds no witness, which proves nothing, but
it does turn up where the suspect really was half an hour later. Whether the two can be connected is
a matter for the timetable.

**As the detective,** type `ask 10:30`, `check 2`, and then `accuse 2` or `release`. Look for the
stretch of the story in which the suspect could have slipped off to the scene and back. In case 2,
that question and that check give you enough to accuse:

    2. "At 10:30 I was at Embley."

    The constable finds no witness for statement 2. But a porter saw the suspect at
    11:00 at Amberly.

Rarely, no check can win. The computer suspect only prefers a journey that a check could catch, and in
about one case in 5,000, such as case 1646, it settles for one that none can.

**As the suspect,** first make your journey: `11 A` takes train 11 to the station that begins with A,
and there are `undo`, `auto` and `done`. Then answer each question with a station's letter or a train's
number. `hint` shows a false itinerary that you could keep to, or warns you that there's none left.
Keep your story close to the truth.

If you've left yourself no good lie, type `undo` at a question. It takes back the last train of your
real journey, and once you've finished the journey again, you get the same question. Your answers so far
stand. So does a report that the constable has already made: the new journey has to fit the sighting,
and an answer that found no witness has to stay a lie.

`timetable`, `rules`, `notes`, `help` and `quit` work throughout a game.

## The Sergeant

The Sergeant works the timetable for you, knows only what's in your notes, and costs nothing to ask.

- `route B 12:30 E`, at any prompt, shows the quickest way to E for someone who's at B at 12:30. In
  place of B, you can give a train that's running then.
- `theories`, for the detective, names the fewest answers that would have to be lies for each hour of
  the crime, or rules the hour out. Those answers are the ones to think of checking.
- `theory 12:00` shows a journey that commits the crime at 12:00, with just those lies.

When an alibi is broken, the ending says why. After `accuse 2` above:

    THE SUMMING-UP
    After being at Embley at 10:30, the suspect had to reach Amberly by 11:00.
    The quickest way is 87 minutes too late:
      train 13  11:53 Embley   -> 12:27 Amberly

## How sure it is

Proved:
- An alibi is broken exactly when no timetabled journey fits the cited statements and the verified
  facts, counting the minutes needed to change trains.
- Every verified fact is true, and an alibi is never broken unless a cited statement is a lie.
- Checking a true answer confirms it, and checking a false one gives the true place half an hour
  later. Nothing else that a duel puts in the public record comes from the real journey.
- No inquiry has more than six answers or two checks, and no accusation cites more than three
  statements. A question, check or accusation is refused only if it breaks the rules, and a refusal
  changes nothing.
- The real journey is a timetabled one that takes in the crime, whoever made it. While you make yours,
  there's always a way to finish it, and a refused ride changes nothing.
- Going back spends no question, and loses or changes no answer or finding. The new journey fits every
  sighting, and makes false each answer that found no witness. The ending is given the last journey that
  you made, and making the same one again leaves the duel as it was.
- The computer detective accuses whenever it can win, and never otherwise. Until then it asks five
  questions, checks, asks the sixth and checks again. The game makes just the moves that it chose.
- Of the questions still open, it asks one whose worst answer leaves the fewest journeys that fit the
  story, with each journey counted once. Between equals, it takes one nearest 13:00.
- The computer suspect never contradicts its own statements. A cover story is an innocent journey that
  fits as many of the statements as any does, and then as many of the findings.
- A route can be made, counting changes, and none arrives sooner, or as soon by fewer trains. The
  Sergeant finds one whenever there is one.
- A theory is a timetabled journey that's at the scene on its hour, fits the verified facts, and makes
  false each answer that found no witness. None has fewer lies, or as few with lower numbers, or the
  same lies and fewer trains. An hour is ruled out only if it has no theory.
- The Sergeant never rules out the real hour, nor says that it needs more lies than were told. Asking
  for a theory leaves the duel as it was.
- A summing-up gives the first of its three reasons that applies, and that reason is true of the cited
  answers and the verified facts: the earliest two places at one time, the first clue that's out of
  reach, or the fewest hours on which the denial fails. The journey that it shows keeps to the earlier
  clues, and none that does gets there sooner. It really is too late, so long as trains take under half
  an hour between stations.

Enforced by the compiler: the computer detective and the Sergeant are given only the public record,
which doesn't hold the true journey, and they can't read input or anything else outside it.

Checked as each case is made, and proved to hold from then on: it has at least 40 false itineraries and
40 guilty journeys, and the crime could be on any of the five hours. A railway that falls short is
drawn again.

The proofs start from a command that's been read, and stop before anything is put into words. They say
what's true if the game carries on, and not that it never crashes or hangs. So these are only tested:
- that a good case is always found, and that its trains keep within the day and off the half hours, and
  take under half an hour between stations
- reading commands, and that the game acts on the very time, statements, ride, route or answer that you
  typed
- that every broken alibi gets a summing-up, and how a journey's trains are counted to settle a tie
- that after you ask the Sergeant, or go back and make the same journey, the game prints just what it
  would have
- that `undo` at a question takes back one train, and which reason is given for refusing a ride or `done`
- that a ride is accepted whenever you could catch it and still finish the journey
- which answers the computer checks, which journey it plans, and how near the truth it keeps its lies
- all that's printed, including hints, the Sergeant's words, and the ending's lies, hour, missed
  citation and too-tight change

test/referee.py plays whole games in both parts, making the secret journey a train at a time and going
back on it. It judges the rides, questions, findings, routes, theories, verdicts and endings again from
the printed timetable alone. It replays each game without the Sergeant, and without any going back that
ended in the same journey.
