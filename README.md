# The Timetable Alibi

A duel of questions for the terminal. Each case has its own railway timetable and its own crime. The
suspect secretly makes a real journey, and lies about it. The detective can verify only two answers,
and wins by citing statements that no sequence of trains could connect. You take either part, and the
computer takes the other. The ending shows the suspect's story and what really happened.

    stet build
    tmp/main                            # a random case
    tmp/main --case 2 --as detective    # a case's number always gives the same case

## Playing

The crime was committed as the station clock struck 11:00, 12:00, 13:00, 14:00 or 15:00. Statement 1
is the suspect's denial of being there on any of those hours. The detective has six questions, two
checks, and one accusation that cites up to three statements. Verified facts always count.

Checking a true answer confirms it. Checking a false one finds no witness, which proves nothing, but
it does turn up where the suspect really was half an hour later. Whether the two can be connected is
a matter for the timetable.

**As the detective,** type `ask 10:30`, `check 2`, and then `accuse 2` or `release`. Look for the
stretch of the story in which the suspect could have slipped off to the scene and back. In case 2,
that question and that check give you enough to accuse:

    2. "At 10:30 I was at Embley."

    The constable finds no witness for statement 2. But a porter saw the suspect at
    11:00 at Amberly.

**As the suspect,** first make your journey: `11 A` takes train 11 to the station that begins with A,
and there are `undo`, `auto` and `done`. Then answer each question with a station's letter or a train's
number. `hint` shows a false itinerary that you could keep to. Keep your story close to the truth.

`timetable`, `rules`, `notes`, `help` and `quit` work throughout a game.

## How sure it is

Proved:
- An alibi is broken exactly when no timetabled journey fits the cited statements and the verified
  facts, counting the minutes needed to change trains.
- Every verified fact is true, and an alibi is never broken unless a cited statement is a lie.
- No inquiry has more than six answers or two checks, and no accusation cites more than three
  statements.
- Of the questions still open, the computer asks one whose worst answer leaves the fewest journeys
  that fit the story. That no journey is counted twice is only tested.

Enforced by the compiler: the computer detective is given only the public record, which doesn't hold
the true journey, and it can't read input or anything else outside it.

Checked as each game starts, and proved to hold from then on: the case has a false itinerary that the
timetable allows, and the real journey is a timetabled one that takes in the crime.

Only tested: that a good case is always found, which fact a check turns up, how the computer lies and
chooses its checks and accusation, reading commands, and all that's printed. test/referee.py plays
whole games, and judges them again from the printed timetable alone.
