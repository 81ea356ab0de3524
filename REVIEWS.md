# Reviews

## 2027-01-09, after "Second thoughts about the secret journey"

No bug found.

What was tried, on the built game:
- The given cases match byte for byte, with turns.jsonl in place of the three examples that it changes.
- test/referee.py passed on 928 random cases from 201 to 99,999, in both parts, going back included.
- 7,161 cases in both parts on jumbled input: rides, `undo`, `auto` and `done` at any prompt, commands
  repeated or out of turn, huge and negative numbers, odd times, tabs, CR LF and non-ASCII text. There
  was no panic, no line over 79 columns, and no game took a second.
- 59,941 cases were made, and each searched for a check that would catch the computer suspect.
- Bad arguments, input that's closed or a folder, and output to a full disk each get a plain error.
- An impossible story that takes four statements to show (NOTES.md) never won. All nine ways to go on
  from the one in case 57 lose, and 500 games that looked for such a story found no win.

For the owner to decide. None of these breaks the spec, and README.md or NOTES.md names each:
1. **Some cases can't be won by the detective, and the game doesn't say so.** In 16 of those 59,941
   cases, about one in 3,700, no two checks contradict the suspect's story. The first are 1646, 5747 and
   6834. In all 16, every way to ask and check two answers was played, and lost. The ending looks like
   any other loss. Should such a case be drawn again, or the ending say that it couldn't be won?
2. **Following every hint usually loses.** With `auto` and then the hinted answer each time, the suspect
   won 378 of cases 1 to 1,000. In case 2, after `auto` and `c` five times, one check breaks the denial
   alone. "Believable" only means that the story fits what's known so far. Is that the intended odds?
3. **`undo` with no train left says nothing,** as with `undo` at the first prompt of any secret journey.
   The ticket asks for a line that says why, but its first case shows none, and the game follows the case.

README.md called it proved that the ending is given the last journey made. The game does that, but the
claims don't say so: in a scratch copy where going back printed the new journey and sometimes kept the
old one, the claims of that function and its callers were still proved. README.md now calls it tested.
