#!/usr/bin/env python3
"""Plays the built program, $PROGRAM, through pipes, and referees each game from what was printed.

It shares nothing with the program, and goes by the printed timetable. This file makes the moves, and
judges the replies to them. The modules in refereeing/ run the program, read its output, model the
railway, and judge the Sergeant and the ending. To referee more cases, pass their number.
"""
import random
import re
import sys
from collections import Counter

from refereeing import ending, sergeant
from refereeing.model import CRIME_HOURS, END, QUESTION_TIMES, START, Demand, without_last_train
from refereeing.reading import (NO_TRAIN, NO_WAY, PLACE, TIME, clock, find, itinerary, minutes, quoted_statements,
                                read_case, read_inquiry, rides_in, where)
from refereeing.session import Session

# Each of these has to come up in some game, or the rules about it weren't tried.
MUST_SEE = [
    "constable confirms", "finds no witness", "a guard saw", "No accusation is made", "story fits",
    "The defence shows", "would have broken", "This one leaves out", "It could have been done",
    "was a lie", "Not yet.", "That train left", "can't catch it", "After that, you couldn't",
    "The quickest way to", NO_WAY, "Give a station", "ruled out", "would be a lie", "would be lies",
    "can't have been both", "too late", "to change to train", "which the suspect denied",
    "while you think back", "leaves no way to finish", "but it found no witness", NO_TRAIN,
]

# Games that reach the sixth question with a report that hems the journey in, as few random ones do.
HEMMED_IN = [(777, "10 f; 23 a; done; 10; a; a; a; a"), (3, "auto; a; 13; b; 18; b"), (3, "auto; b; b; 13; b; b")]


class Game:
    """A game that's under way, and what the referee has noted about it."""

    def __init__(self, number, role):
        self.session = Session(number, role)
        self.case = read_case(self.text)
        self.curiosity = random.Random(f"{number} {role}")
        self.repeats = []  # Where in the session's `typed` and `text` the same journey was made again.

    @property
    def text(self):
        return self.session.text

    @property
    def inquiry(self):
        return read_inquiry(self.case, self.text)

    def send(self, line):
        """Makes a move, after asking for a route, so that one is tried at every prompt."""
        sergeant.judge_route(self.session, self.case.railway, self.curiosity)
        return self.session.send(line)

    def real_journey(self):
        return itinerary(self.case, "Your real journey", self.text)

    def finish(self, cited):
        """Checks the ending, and returns whether the alibi was broken."""
        self.session.expect_exit()
        assert self.session.replay(self.session.typed) == self.text, "asking the Sergeant changed the game"
        return ending.judge(self.inquiry, cited, self.text)


def play_detective(game, rng):
    innocent = game.inquiry.count_journeys([1])
    assert innocent >= 40 and game.inquiry.count_journeys([]) - innocent >= 40
    assert all(game.inquiry.count_journeys([], [(hour, game.case.scene)]) > 0 for hour in CRIME_HOURS)
    for time in rng.sample(QUESTION_TIMES[2:-2], 6):
        game.send(f"ask {clock(time)}")
    checked = rng.sample(range(2, 8), 2)
    theories = [sergeant.judge_theories(game.session, game.inquiry)]
    for number in checked:
        game.send(f"check {number}")
        theories.append(sergeant.judge_theories(game.session, game.inquiry))
    assert [report.number for report in game.inquiry.reports] == checked
    cited = checked + [rng.randint(1, 7)] if rng.random() < 0.8 else []
    if game.inquiry.fewest_to_cite() and rng.random() < 0.5:
        cited = rng.sample([number for number in range(1, 8) if number not in checked], 2)  # Bungle it.
    game.send("accuse " + " ".join(map(str, cited)) if cited else "release")
    is_broken = game.finish(cited)
    for shown in theories:
        sergeant.judge_theories_against(itinerary(game.case, "WHAT REALLY HAPPENED", game.text), shown)
    return is_broken


def refusal(inquiry, demand):
    """What the game has to say when it refuses a ride or `done` for this Demand."""
    if demand is Demand.ERRAND:
        return f"be at {inquiry.case.scene} at 11:00"
    [report] = inquiry.reports
    if demand is Demand.SIGHTING:
        return f"You were seen {where(report.sighting.place)} at {clock(report.sighting.time)}"
    return f"{report.number} would be true"


def judge_journey_prompt(inquiry, ridden, reply):
    now, station = inquiry.case.end_of(ridden)
    assert f"It's {clock(now)}, and you're at {station}." in reply
    offered = [(train, minutes(time)) for train, time in re.findall(rf"train (\d+) leaves at {TIME}", reply)]
    possible = inquiry.departures(ridden)
    assert set(offered) <= possible
    assert [time for _, time in offered] == sorted(time for _, time in possible)[:5]
    assert ("or done?" in reply) == inquiry.can_stay(ridden)


def ride_command(ride):
    return f"{ride.train} {ride.destination}"


def make_journey(game, rng, ridden):
    """Types rides, good and bad, until the secret journey is made. Returns the last reply."""
    inquiry, case = game.inquiry, game.case
    is_over = False
    while not is_over:
        rides = {ride_command(ride): ride for ride in case.next_rides(ridden)}
        stray = f"{rng.choice(case.railway.trains)} {rng.choice(case.railway.stations)}"
        too_tight = [words for words in map(ride_command, case.next_rides(ridden, change=0)) if words not in rides]
        ride, dash = (rng.choice(choices or [stray]) for choices in (list(rides), too_tight))
        [typed] = rng.choices([ride, dash, stray, "undo", "done", "auto"], weights=[60, 15, 10, 4, 10, 1])
        reply = game.send(typed)
        assert (NO_TRAIN in reply) == (typed == "undo" and not ridden)
        if typed == "undo":
            ridden = without_last_train(ridden)
        elif typed in rides and (demand := inquiry.dead_end(ridden + [rides[typed]])):
            assert refusal(inquiry, demand) in reply
        elif typed in rides:
            ridden = ridden + [rides[typed]]
        elif typed == "done" and (demand := inquiry.unmet_demand(ridden)):
            assert refusal(inquiry, demand) in reply
        is_over = typed == "auto" or (
            inquiry.can_stay(ridden) and (typed == "done" or not inquiry.departures(ridden)))
        assert is_over == ("Your real journey" in reply)
        if not is_over:
            judge_journey_prompt(inquiry, ridden, reply)
    made = game.real_journey()
    assert inquiry.can_stay(rides_in(reply))
    for time in range(START, case.end_of(ridden).time if typed == "auto" else END, 30):
        assert case.place_at(made, time) == case.place_at(ridden, time)
    return reply


def record_and_question(game):
    return game.inquiry.answers, game.inquiry.reports, find(f"Where were you at {TIME}", game.text)[-1]


def go_back(game, rng):
    """Types undo at a question, and makes the same journey or a random one. Returns the last reply."""
    typed, text = len(game.session.typed), len(game.text)
    record = record_and_question(game)
    was = game.real_journey()
    reply = game.send("undo")
    assert reply.startswith("\nThe Inspector waits while you think back.\n\nIt's ")
    judge_journey_prompt(game.inquiry, without_last_train(was), reply)
    if rng.random() < 0.3:
        reply = game.send(ride_command(was[-1]))
        reply = game.send("done") if game.inquiry.departures(was) else reply
        assert rides_in(reply) == was
    else:
        reply = make_journey(game, rng, without_last_train(was))
    assert re.fullmatch(r'\nYour real journey.*\n(  train.*\n)+\n"Where were you.*\n\(Really.*\n', reply)
    assert record == record_and_question(game)
    if rides_in(reply) == was:
        game.repeats.append((slice(typed, len(game.session.typed)), slice(text, len(game.text))))
    return reply


def replay_without_repeats(game):
    typed, text = list(game.session.typed), list(game.text)
    for lines, replies in reversed(game.repeats):
        del typed[lines], text[replies]
    assert game.session.replay("".join(typed)) == "".join(text), "making the same journey again changed the game"


def journeys_left(inquiry):
    """For each time that could be asked about, how many journeys each answer would leave."""
    railway, asked = inquiry.case.railway, [answer.time for answer in inquiry.answers.values()]
    return {
        time: {place: inquiry.count_journeys(inquiry.statements, [(time, place)])
               for place in railway.stations + [train for train in railway.trains if railway.is_running(train, time)]}
        for time in QUESTION_TIMES if time not in asked
    }


def answer_question(game, rng, asked):
    """Judges the computer's question, and answers it, well or badly. Returns the reply."""
    inquiry = game.inquiry
    assert inquiry.fewest_to_cite() is None
    assert len(inquiry.reports) == (1 if len(inquiry.answers) == 5 else 0)
    left = journeys_left(inquiry)
    rank = {time: (max(counts.values()), abs(time - 13 * 60)) for time, counts in left.items()}
    assert rank[asked] == min(rank.values())
    options = left[asked]
    believable = [place for place in options if options[place] > 0]
    near_misses = [place for place in options if place not in believable and any(
        inquiry.count_journeys(inquiry.statements, [(asked, place)], instant_change_at=station)
        for station in game.case.railway.stations)]
    if near_misses and rng.random() < 0.3:
        answer = rng.choice(near_misses)
    elif believable and rng.random() < 0.9:
        [answer] = find(f"put you {PLACE}", game.send("hint"))
        assert answer in believable
    else:
        answer = rng.choice(list(options))
    reply = game.send(answer)
    assert game.inquiry.answers == {**inquiry.answers, len(inquiry.answers) + 2: (asked, answer)}
    return reply


def play_suspect(game, rng):
    reply = make_journey(game, rng, [])
    second_thoughts = random.Random(str(game.session.command[1:]))
    truth = game.real_journey()
    while question := re.search(f"Where were you at {TIME}", reply):
        asked = minutes(question[1])
        assert re.search(rf"Really, you were {PLACE}", reply)[1] == game.case.place_at(truth, asked)
        if second_thoughts.random() < (0.8 if game.inquiry.reports else 0.15):
            reply = go_back(game, second_thoughts)
            truth = game.real_journey()
        else:
            reply = answer_question(game, rng, asked)
    evidence = game.text.partition("THE ALIBI IS BROKEN")[2].partition("together with")[0]
    cited = quoted_statements(evidence)
    assert len(cited) <= 3 and ("It won't do" in game.text) == bool(cited)
    assert len(cited) == (game.inquiry.fewest_to_cite() or 0)
    assert cited or (len(game.inquiry.answers), len(game.inquiry.reports)) == (6, 2)
    assert truth == itinerary(game.case, "WHAT REALLY HAPPENED", game.text)
    replay_without_repeats(game)
    return game.finish(cited)


def main():
    cases = int(sys.argv[1]) if len(sys.argv) > 1 else 20
    seen = Counter()
    for role, play in [("detective", play_detective), ("suspect", play_suspect)]:
        broken = 0
        for number in range(1, cases + 1):
            game = Game(number, role)
            try:
                broken += play(game, random.Random(number))
            except Exception:
                game.session.kill()
                print(game.text, game.session.advice)
                raise
            seen.update(phrase for phrase in MUST_SEE
                        if find(re.escape(phrase), game.text) or phrase in game.session.advice)
        print(f"as the {role}: {broken} of {cases} alibis were broken")
        assert 0 < broken < cases, "both verdicts should have been refereed"
    for number, opening in HEMMED_IN:
        game, rng = Game(number, "suspect"), random.Random(opening)
        for line in opening.split("; "):
            game.send(line)
        for _ in range(10):
            go_back(game, rng)
        game.send("quit")
        game.session.expect_exit()
        replay_without_repeats(game)
        seen.update(phrase for phrase in MUST_SEE if phrase in game.text)
    print(dict(seen))
    assert set(seen) == set(MUST_SEE), f"never came up: {set(MUST_SEE) - set(seen)}"


main()
