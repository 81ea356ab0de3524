# The Timetable Alibi

This is a detective game for the terminal, for anyone who likes a mystery that turns on a railway
timetable. Each case has its own railway and its own crime. The suspect secretly makes a real journey,
and then lies about it. The detective can check only two answers, and wins by citing statements that no
sequence of trains could connect. You take either part, and the computer takes the other.

Build the game with `stet build`, and run `tmp/main` to get a random case and choose your part. To play
a case again, pass its number with `--case`. To skip the question about your part, pass `--as detective`
or `--as suspect`.

## A short game

Here is case 2, played as the detective. What you type is marked with `>`, which the game doesn't print,
and square brackets say what has been left out.

    $ stet build
    [The build's messages are left out.]
    $ tmp/main --case 2 --as detective

    THE TIMETABLE ALIBI: case 2

    [The rules, the map and the timetable are left out.]

    The bishop's tea was poisoned in the refreshment room at Amberly. The station
    clock was striking, but nobody counted the strokes: it was 11:00, 12:00, 13:00,
    14:00 or 15:00. The suspect was seen at Embley at 09:00, was arrested at
    Cromley at 17:00, and went everywhere by train.

    The suspect is brought in, and makes a statement.
      1. "I wasn't at Amberly on any of those hours."

    [The list of commands is left out.]

    You have 6 questions and 2 checks left. What next, Inspector?
    > ask 10:30

      2. "At 10:30 I was at Embley."

    You have 5 questions and 2 checks left. What next, Inspector?
    > check 2

    The constable finds no witness for statement 2. But a porter saw the suspect at
    11:00 at Amberly.

    You have 5 questions and 1 check left. What next, Inspector?
    > accuse 2

    THE ALIBI IS BROKEN. The detective wins.

    No sequence of trains fits what the suspect said:
      2. "At 10:30 I was at Embley."
    together with what was verified:
      09:00 at Embley
      11:00 at Amberly
      17:00 at Cromley

    THE SUMMING-UP
    After being at Embley at 10:30, the suspect had to reach Amberly by 11:00.
    The quickest way is 87 minutes too late:
      train 13  11:53 Embley   -> 12:27 Amberly

    [The suspect's story and the real journey, which end the game, are left out.]

## How to play

The day runs from 09:00 to 17:00, and where the suspect was at those two times is verified from the
start. The crime was committed as the station clock struck 11:00, 12:00, 13:00, 14:00 or 15:00.
Statement 1 is the suspect's denial of being there on any of those hours.

The detective has six questions, two checks, and one accusation that cites up to three statements.
Checking a true answer confirms it. Checking a false one finds no witness, which proves nothing, but it
does turn up where the suspect really was half an hour later. The alibi is broken if no journey fits
both the cited statements and the verified facts, counting the minutes that it takes to change trains.

You can type `help`, `notes`, `timetable`, `rules` or `quit` at any prompt.

### As the detective

Type `ask 10:30` to ask about an hour or a half hour, and `check 2` to send the constable to check
statement 2. End the case with an accusation such as `accuse 1 2`, or let the suspect go with `release`.
Look for the stretch of the story in which the suspect could have slipped off to the scene and back.
Every case can be won with one well-chosen question, `check 2` and `accuse 1 2`.

### As the suspect

First make your real journey, which has to take in the crime and end where you're arrested. Type `11 A`
to take train 11 to the station that begins with A, and `undo` to take back the last train. Type `done`
to stay where you are, or `auto` to have the rest of the journey made for you.

Then answer each question with a station's letter or a train's number, and keep close to the truth.
`hint` shows a false itinerary that you could keep to, or warns you that there's none left. It fits
what's known so far, and a check may still break it.

If you've left yourself no good lie, type `undo` at a question, as often as you like. It takes back the
last train of your real journey, and once you've finished the journey again, you get the same question.
Your answers so far stand. So does a report that the constable has already made: the new journey has to
fit the sighting, and an answer that found no witness has to stay a lie.

### Asking the Sergeant

The Sergeant works the timetable for you, knows only what's in your notes, and costs nothing to ask.

- At any prompt, `route B 12:30 E` shows the quickest way to E for someone who's at B at 12:30. In place
  of B, you can give a train that's running then.
- For the detective, `theories` names the fewest answers that would have to be lies for each hour of the
  crime, or rules the hour out. Those answers are the ones to think of checking.
- Also for the detective, `theory 12:00` shows a journey that commits the crime at 12:00, with just
  those lies.

## How sure it is

**These things are proved,** for every case. The proofs are about what the game decides, and not the
words that it prints. They don't show that it never crashes or hangs.

- An alibi is broken exactly when no journey fits the cited statements and the verified facts. Those
  facts are true, so an alibi is never broken unless a cited statement is a lie.
- The real journey is one that the trains allow, and it takes in the crime. While you make yours,
  there's always a way to finish it, and going back loses no answer or report.
- The detective gets at most six answers, two checks and three statements to cite. A question, check or
  accusation that's refused costs nothing.
- The computer detective asks the question whose worst answer leaves the fewest journeys. It accuses
  whenever it can win, and never otherwise.
- The computer suspect never contradicts itself, and only makes a journey that one question and one check
  could catch.
- The Sergeant's routes are the quickest, the theories have the fewest lies, and the real hour is never
  ruled out.
- A summing-up picks the right reason for a broken alibi.

The compiler also sees to it that the computer detective and the Sergeant can't read the real journey.

**Each case is checked as it's made.** It's drawn again unless it has at least 40 false itineraries and
40 guilty journeys, the crime could be on any of the five hours, and the detective could win.

**Other things are only tested.** They include reading what you type and acting on it, and all that's
printed, such as the hints and the ending. Only tests show that a good case is always found, that every
ride that you could take is accepted, and that the game goes by your new journey after you go back. The
same goes for every broken alibi getting a summing-up, and for a way that it calls too late being late.
A separate referee, test/referee.py, plays whole games in both parts and judges them from the printed
timetable alone.

`stet prove --list-claims` lists exactly what's proved, including finer points that are left out here.
`stet test --scripts` runs the tests and the referee.
