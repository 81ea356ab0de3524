# The Timetable Alibi

A duel of questions for the terminal. Each case has its own railway timetable and its own crime. The
suspect secretly makes a real journey, and lies about it. The detective can verify only two answers,
and wins by citing statements that no sequence of trains could connect. You take either part, and the
computer takes the other. The ending shows the suspect's story and what really happened.

    stet build
    tmp/main                            # a random case
    tmp/main --case 2 --as detective    # a case's number always gives the same case

## Playing

The crime was committed as the station clock struck 11:00, 12:00, 13:00, 14:00 or 15:00. Statement 1
is the suspect's denial of being there on any of those hours. The detective has six questions, two
checks, and one accusation that cites up to three statements. Verified facts always count.

Checking a true answer confirms it. Checking a false one finds no witness, which proves nothing, but
it does turn up where the suspect really was half an hour later. Whether the two can be connected is
a matter for the timetable.

**As the detective,** type `ask 10:30`, `check 2`, and then `accuse 2` or `release`. Look for the
stretch of the story in which the suspect could have slipped off to the scene and back. In case 2,
that question and that check give you enough to accuse:

    2. "At 10:30 I was at Embley."

    The constable finds no witness for statement 2. But a porter saw the suspect at
    11:00 at Amberly.

**As the suspect,** first make your journey: `11 A` takes train 11 to the station that begins with A,
and there are `undo`, `auto` and `done`. Then answer each question with a station's letter or a train's
number. `hint` shows a false itinerary that you could keep to, or warns you that there's none left.
Keep your story close to the truth.

`timetable`, `rules`, `notes`, `help` and `quit` work throughout a game.

## How sure it is

Proved:
- An alibi is broken exactly when no timetabled journey fits the cited statements and the verified
  facts, counting the minutes needed to change trains.
- Every verified fact is true, and an alibi is never broken unless a cited statement is a lie.
- Checking a true answer confirms it, and checking a false one gives the true place half an hour
  later. Nothing else that a duel puts in the public record comes from the real journey.
- No inquiry has more than six answers or two checks, and no accusation cites more than three
  statements. A question, check or accusation is refused only if it breaks the rules, and a refusal
  changes nothing.
- The real journey is a timetabled one that takes in the crime, whoever made it. While you make yours,
  there's always a way to finish it, and a refused ride changes nothing.
- The computer detective accuses whenever it can win, and never otherwise. Until then it asks five
  questions, checks, asks the sixth and checks again. The game makes just the moves that it chose.
- Of the questions still open, it asks one whose worst answer leaves the fewest journeys that fit the
  story, with each journey counted once. Between equals, it takes one nearest 13:00.
- The computer suspect never contradicts its own statements. A cover story is an innocent journey that
  fits as many of the statements as any does, and then as many of the findings.

Enforced by the compiler: the computer detective is given only the public record, which doesn't hold
the true journey, and it can't read input or anything else outside it.

Checked as each case is made, and proved to hold from then on: it has at least 40 false itineraries and
40 guilty journeys, and the crime could be on any of the five hours. A railway that falls short is
drawn again.

The proofs start from a command that's been read, and stop before anything is put into words. They say
what's true if the game carries on, and not that it never crashes or hangs. So these are only tested:
- that a good case is always found, and that its trains keep within the day and off the half hours
- reading commands, and that the game acts on the very time, statements, ride or answer that you typed
- that a ride is accepted whenever you could catch it and still finish the journey
- which answers the computer checks, which journey it plans, and how near the truth it keeps its lies
- all that's printed, including hints and the ending's lies, hour, missed citation and too-tight change

test/referee.py plays whole games in both parts, making the secret journey a train at a time. It judges
the rides, questions, findings, verdicts and endings again from the printed timetable alone.
