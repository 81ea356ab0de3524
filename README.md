# The Timetable Alibi

A duel of questions for the terminal. Each case has its own railway timetable and its own crime. The
suspect secretly makes a real journey, and lies about it. The detective can verify only two answers,
and wins by citing statements that no sequence of trains could connect. You take either part, and the
computer takes the other. The ending shows the suspect's story and what really happened.

    stet build
    tmp/main                            # a random case
    tmp/main --case 2 --as detective    # a case's number always gives the same case

## Playing

The crime was committed as the station clock struck 11:00, 12:00, 13:00, 14:00 or 15:00. Statement 1
is the suspect's denial of being there on any of those hours. The detective has six questions, two
checks, and one accusation that cites up to three statements. Verified facts always count.

Checking a true answer confirms it. Checking a false one finds no witness, which proves nothing, but
it does turn up where the suspect really was half an hour later. Whether the two can be connected is
a matter for the timetable.

**As the detective,** type `ask 10:30`, `check 2`, and then `accuse 2` or `release`. Look for the
stretch of the story in which the suspect could have slipped off to the scene and back. In case 2,
that question and that check give you enough to accuse:

    2. "At 10:30 I was at Embley."

    The constable finds no witness for statement 2. But a porter saw the suspect at
    11:00 at Amberly.

Every case can be won like that, with one well-chosen question, `check 2` and `accuse 1 2`. You can also
write `check statement 2` and `accuse 1 and 2`.

**As the suspect,** first make your journey: `11 A` takes train 11 to the station that begins with A,
and there are `undo`, `auto` and `done`. Then answer each question with a station's letter or a train's
number. `hint` shows a false itinerary that you could keep to, or warns you that there's none left. A
hint is a story that fits what's known so far, and a check may still break it. Keep your story close to
the truth.

If you've left yourself no good lie, type `undo` at a question. It takes back the last train of your
real journey, and once you've finished the journey again, you get the same question. Your answers so far
stand. So does a report that the constable has already made: the new journey has to fit the sighting,
and an answer that found no witness has to stay a lie.

`timetable`, `rules`, `notes`, `help` and `quit` work at every prompt.

## The Sergeant

The Sergeant works the timetable for you, knows only what's in your notes, and costs nothing to ask.

- `route B 12:30 E`, at any prompt, shows the quickest way to E for someone who's at B at 12:30. In
  place of B, you can give a train that's running then.
- `theories`, for the detective, names the fewest answers that would have to be lies for each hour of
  the crime, or rules the hour out. Those answers are the ones to think of checking.
- `theory 12:00` shows a journey that commits the crime at 12:00, with just those lies.

When an alibi is broken, the ending says why. After `accuse 2` above:

    THE SUMMING-UP
    After being at Embley at 10:30, the suspect had to reach Amberly by 11:00.
    The quickest way is 87 minutes too late:
      train 13  11:53 Embley   -> 12:27 Amberly

## How sure it is

The proofs mostly start from a command that's been read, and stop before anything is put into words.
They say what's true if the game carries on, and not that it never crashes or hangs.

Proved of the rules:
- An alibi is broken exactly when no timetabled journey fits the cited statements and the verified
  facts, counting the minutes needed to change trains.
- Every verified fact is true, and an alibi is never broken unless a cited statement is a lie.
- Checking a true answer confirms it, and checking a false one gives the true place half an hour
  later. A check adds nothing else to the notes.
- The detective gets at most six answers and two checks, and cites at most three statements. A question,
  check or accusation is refused only if it breaks the rules, and a refusal changes nothing.
- You're told that there's no such statement only if you typed a number that no statement has.
- The real journey is a timetabled one that takes in the crime, whoever made it. While you make yours,
  there's always a way to finish it, and a refused ride changes nothing.
- Going back spends no question, and loses or changes no answer or constable's report. The real journey
  still fits every sighting, and an answer that found no witness is still a lie. That the game then goes
  by your new journey, and not the old one, is only tested.

Proved of the computer players:
- The detective accuses whenever it can win, and never otherwise. Until then it asks five questions,
  checks, asks the sixth and checks again.
- It asks the question whose worst answer leaves the fewest journeys that fit all that's been said and
  verified. Between equals, it takes one nearest 13:00.
- The suspect never contradicts its own statements. Its story is a timetabled journey that misses the
  crime. No other such journey fits more of the statements, or as many and more of the sightings.
- The suspect's real journey can be caught. There's a time about which its first answer would be a lie,
  and no journey that misses the crime fits both that answer and its true place half an hour later.

Proved of the Sergeant:
- A route is found whenever there is one. It can be made, counting changes, and none arrives sooner, or
  as soon by fewer trains.
- A theory is a timetabled journey that's at the scene on its hour, fits the verified facts, and makes
  false each answer that found no witness. None has fewer lies. Ties go to the lowest statement numbers,
  and then to the fewest trains.
- An hour is ruled out only if it has no theory. The real hour is never ruled out, nor said to need more
  lies than were told.
- Asking for a theory spends nothing, and changes neither the notes nor the real journey.
- A summing-up goes by the clues, which are the cited answers and the verified facts. It gives the first
  of these reasons that's true:
  1. An answer and a fact put the suspect in two places at once. It names the earliest such pair.
  2. A clue can't be reached after the earlier ones. It names the first such clue, and shows the quickest
     way there that keeps to the earlier ones, if there's any. That way really is too late, so long as
     trains take under half an hour between stations.
  3. Every journey that fits the clues is at the scene on one of the five hours. It names the fewest
     hours that show it.

Enforced by the compiler: the computer detective and the Sergeant are given only the timetable and the
detective's notes. They can't read the real journey, your input or anything else.

Checked as each case is made: it has at least 40 false itineraries and 40 guilty journeys, the crime
could be on any of the five hours, and the suspect has some journey that one check would catch. A railway
that falls short is drawn again.

Only tested:
- that a good case is always found, and that its trains keep within the day and off the half hours, and
  take under half an hour between stations
- that a case which could be won is never drawn again
- reading commands, and that the game acts on the very time, statements, ride, route or answer that you
  typed
- that every broken alibi gets a summing-up, and how a journey's trains are counted to settle a tie
- that after you ask the Sergeant, or go back and make the same journey, the game prints just what it
  would have
- that `undo` at a question takes back one train, and which reason is given for refusing a ride or `done`
- that a ride is accepted whenever you could catch it and still finish the journey
- which answers the computer checks, which catchable journey it plans, and how near the truth it keeps
  its lies
- all that's printed, including hints, the Sergeant's words, and the ending's lies, hour, citation that
  would have won, and change of trains that was too tight

test/referee.py plays whole games in both parts, making the secret journey a train at a time and going
back on it. It judges the rides, questions, findings, routes, theories, verdicts and endings again from
the printed timetable alone. It replays each game without the Sergeant, and without any going back that
ended in the same journey.
