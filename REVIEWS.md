# Reviews

## 2027-01-09, after "Second thoughts about the secret journey"

No bug found.

What was tried, on the built game:
- The given cases match byte for byte, with turns.jsonl in place of the three examples that it changes.
- test/referee.py passed on 928 random cases from 201 to 99,999, in both parts, going back included.
- 7,161 cases in both parts on jumbled input: rides, `undo`, `auto` and `done` at any prompt, commands
  repeated or out of turn, huge and negative numbers, odd times, tabs, CR LF and non-ASCII text. There
  was no panic, no line over 79 columns, and no game took a second.
- 59,941 cases were made, and each searched for a check that would catch the computer suspect.
- Bad arguments, input that's closed or a folder, and output to a full disk each get a plain error.
- An impossible story that takes four statements to show (NOTES.md) never won. All nine ways to go on
  from the one in case 57 lose, and 500 games that looked for such a story found no win.

For the owner to decide. None of these breaks the spec, and README.md or NOTES.md names each:
1. **Some cases can't be won by the detective, and the game doesn't say so.** In 16 of those 59,941
   cases, about one in 3,700, no two checks contradict the suspect's story. The first are 1646, 5747 and
   6834. In all 16, every way to ask and check two answers was played, and lost. The ending looks like
   any other loss. Should such a case be drawn again, or the ending say that it couldn't be won?
2. **Following every hint usually loses.** With `auto` and then the hinted answer each time, the suspect
   won 378 of cases 1 to 1,000. In case 2, after `auto` and `c` five times, one check breaks the denial
   alone. "Believable" only means that the story fits what's known so far. Is that the intended odds?
3. **`undo` with no train left says nothing,** as with `undo` at the first prompt of any secret journey.
   The ticket asks for a line that says why, but its first case shows none, and the game follows the case.

README.md called it proved that the ending is given the last journey made. The game does that, but the
claims don't say so: in a scratch copy where going back printed the new journey and sometimes kept the
old one, the claims of that function and its callers were still proved. README.md now calls it tested.

## 2027-01-09, a second look, where the review above didn't go

No bug found.

What was tried, on the built game:
- **Games print what they did before,** as both tickets ask. 3,000 games, half in each part and with case
  numbers up to 2^63, were compared with builds from before `undo` and before the Sergeant. Only the new
  lines of help and the summing-up differ.
- **Going back leaves nothing of the old journey.** In 971 games the whole journey was taken back and made
  afresh, before or after the constable's report. From there on, each printed just what a game does that
  makes the new journey from the start.
- **`notes` and `hint`,** which the referee hardly judges, matched a separate model at 6,500 questions: the
  marks on checked answers, the facts, the real journey, how near the truth the hint is, and what it
  leaves out.
- **Impossible stories that three statements can't show.** Of cases 1 to 4,000, 18 allow one in the first
  five answers. One was played in each. Every hint warned of it, and every alibi was broken in the end.
- **A real terminal:** Ctrl-D at a prompt, in mid-line and while going back, Ctrl-C, a hang-up, stopping and
  resuming, resizing, arrow keys, a non-blocking terminal, and five minutes idle. Also input from a file with
  a byte-order mark, and the game piped into itself.

For the owner to decide, besides the three points above. None of these breaks the spec:
1. **`undo` and then `auto` usually gives the same journey back.** It did in 578 of cases 1 to 1,000, and in
   315 of those another train was on offer, as in case 3 with `auto`, `undo`, `auto`. Trying again seldom
   helps: in 968 cases, a fourth try gave what the third did. NOTES.md says that `auto` doesn't draw afresh.
   Should it prefer a journey other than the one just taken back?
2. **Once the story is impossible, the hinted answer can lose at once when another wouldn't.** In case 1858,
   ride `21 d`, `22 e`, `23 a`, `24 f`, `17 b` and `38 e`, and answer `17`, `12`, `11` and `e`. `hint` gives its
   warning and offers Embley, on which the Inspector accuses. `f` gets past that question, though it loses
   in the end too. It happened with 2 of 14 such hints. Should the hint prefer an answer that can't be
   accused yet?
3. **Two replies could confuse a newcomer.** `accuse 1 and 2` gets "There's no statement with that number."
   when both exist, though the game itself writes "statements 1 and 2". And `help` and `notes`, which
   README.md says work throughout a game, only repeat "Will you play the suspect or the detective?".
