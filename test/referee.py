#!/usr/bin/env python3
"""Plays the built program, $PROGRAM, through pipes, and referees each game from what was printed.

It shares nothing with the program: it reads the printed timetable, and walks the day a minute at a
time. To referee more cases, pass their number.
"""
import random
import re
import sys
from collections import Counter
from itertools import combinations

from refereeing.model import (CRIME_HOURS, END, QUESTION_TIMES, START, Demand, Inquiry, Ride, Whereabouts, quickest,
                              without_last_train)
from refereeing.reading import (NO_TRAIN, NO_WAY, PLACE, RIDE, STATEMENTS, TIME, clock, find, itinerary, listed,
                                minutes, quoted_statements, read_case, read_inquiry, rides_in, statements_in, where)
from refereeing.session import Session

# Each of these has to come up in some game, or the rules about it weren't tried.
MUST_SEE = [
    "constable confirms", "finds no witness", "a guard saw", "No accusation is made", "story fits",
    "The defence shows", "would have broken", "This one leaves out", "It could have been done",
    "was a lie", "Not yet.", "That train left", "can't catch it", "After that, you couldn't",
    "The quickest way to", NO_WAY, "Give a station", "ruled out", "would be a lie", "would be lies",
    "can't have been both", "too late", "to change to train", "which the suspect denied",
    "while you think back", "leaves no way to finish", "but it found no witness", NO_TRAIN,
]

# Games that reach the sixth question with a report that hems the journey in, as few random ones do.
HEMMED_IN = [(777, "10 f; 23 a; done; 10; a; a; a; a"), (3, "auto; a; 13; b; 18; b"), (3, "auto; b; b; 13; b; b")]


class Game:
    """A game that's under way, and what the referee has noted about it."""

    def __init__(self, number, role):
        self.session = Session(number, role)
        self.case = read_case(self.text)
        self.curiosity = random.Random(f"{number} {role}")
        self.lies_needed = []
        self.repeats = []  # Where in the session's `typed` and `text` the same journey was made again.

    @property
    def text(self):
        return self.session.text

    @property
    def inquiry(self):
        return read_inquiry(self.case, self.text)

    def send(self, line):
        """Makes a move, after asking for a route, so that one is tried at every prompt."""
        self.judge_route()
        return self.session.send(line)

    def judge_route(self):
        """Asks for a random route."""
        railway, rng = self.case.railway, self.curiosity
        time, to = rng.choice(range(START, END, 30)), rng.choice(railway.stations)
        running = [train for train in railway.trains if railway.is_running(train, time)]
        origin = rng.choice([*railway.stations, *running, rng.choice(railway.trains)])
        reply = self.session.consult(f"route {origin} {clock(time)} {to}")
        if origin in running:
            left = railway.last_call(origin, time)
            firsts = [Ride(origin, left.station, left.time, stop.station, stop.time)
                      for stop in railway.calls[origin] if stop.time > time]
        elif origin in railway.stations and origin != to:
            firsts = railway.rides_from(origin, time)
        else:
            assert reply.startswith("Give a station")
            return
        best = quickest((ridden for first in firsts for ridden in railway.journeys_after([first])), to)
        assert reply.splitlines()[0] == (f"The quickest way to {to}:" if best else NO_WAY)
        assert rides_in(reply) in (best or [[]])

    def judge_theories(self):
        inquiry, case = self.inquiry, self.case
        theories = [(ridden, inquiry.lies(ridden)) for ridden in case.journeys_keeping_to(inquiry.facts)]
        rows, needed = ["The Sergeant's theories"], {}
        for hour in CRIME_HOURS:
            ranked = [((len(lies), lies, len(ridden)), ridden) for ridden, lies in theories
                      if case.place_at(ridden, hour) == case.scene and inquiry.unwitnessed <= set(lies)]
            best, needs = None, "ruled out"
            if ranked:
                best, _ = min(ranked)
                needed[hour], lies, _ = best
                needs = ("no answer need be a lie" if not lies else
                         f"statement {lies[0]} would be a lie" if len(lies) == 1 else
                         f"statements {listed(lies, 'and')} would be lies")
            rows.append(f"{clock(hour)}: {needs}")
            reply = self.session.consult(f"theory {clock(hour)}")
            assert reply.splitlines()[0] == rows[-1]
            assert rides_in(reply) in ([ridden for rank, ridden in ranked if rank == best] or [[]])
        assert self.session.consult("theories") == "\n  ".join(rows)
        self.lies_needed.append((inquiry, needed))

    def judge_summing_up(self, cited):
        [section] = re.findall(r"\n\nTHE SUMMING-UP\n(.*?)\n\nTHE SUSPECT'S STORY", self.text, re.DOTALL)
        words, journeys = self.summing_up(cited)
        assert " ".join(re.sub(RIDE, "", section).split()) == words
        assert rides_in(section) in (journeys or [[]])

    def summing_up(self, cited):
        """What the summing-up has to say, and the journeys that it may show."""
        inquiry, case = self.inquiry, self.case
        said = sorted(inquiry.said(cited))
        facts = dict([(START, case.home), *inquiry.facts])
        for time, place in said:
            if facts.get(time, place) != place:
                return f"The suspect can't have been both {where(place)} and {where(facts[time])} at {clock(time)}.", []

        clues = sorted({*said, *map(Whereabouts._make, facts.items())})
        for at, (time, place) in enumerate(clues):
            if case.journeys_keeping_to(clues[:at + 1]):
                continue
            deadline, station, purpose = time, place, ""
            if place.isdigit():
                departs, station = case.railway.last_call(place, time)
                deadline, purpose = departs - case.railway.change[station], f", to change to train {place}"
            before = clues[at - 1]
            task = (f"After being {where(before.place)} at {clock(before.time)}, "
                    f"the suspect had to reach {station} by {clock(deadline)}{purpose}.")
            best = quickest(case.journeys_keeping_to(clues[:at]), station)
            if not best:
                return f"{task} {NO_WAY}", []
            late = case.end_of(best[0]).time - deadline
            assert late > 0
            return f"{task} The quickest way is {late} minute{'' if late == 1 else 's'} too late:", best

        assert 1 in cited
        visits = [set(case.hours_at_scene(ridden)) for ridden in case.journeys_keeping_to(clues)]
        hours = next(hours for size in range(1, 6) for hours in combinations(CRIME_HOURS, size)
                     if all(visited & set(hours) for visited in visits))
        return (f"Every journey that fits the rest is at {case.scene} at {listed(map(clock, hours), 'or')}, "
                "which the suspect denied."), []

    def refusal(self, demand):
        """What the game has to say when it refuses a ride or `done` for this Demand."""
        if demand is Demand.ERRAND:
            return f"be at {self.case.scene} at 11:00"
        [report] = self.inquiry.reports
        if demand is Demand.SIGHTING:
            return f"You were seen {where(report.sighting.place)} at {clock(report.sighting.time)}"
        return f"{report.number} would be true"

    def finish(self, cited):
        """Checks the ending, and returns whether the alibi was broken."""
        self.session.expect_exit()
        assert self.session.replay(self.session.typed) == self.text, "asking the Sergeant changed the game"
        inquiry, case = self.inquiry, self.case
        is_broken = "THE ALIBI IS BROKEN" in self.text
        assert is_broken != ("THE ALIBI STANDS" in self.text)
        assert is_broken == (inquiry.count_journeys(cited) == 0)
        truth, story = itinerary(self.case, "WHAT REALLY HAPPENED", self.text), itinerary(self.case, "THE SUSPECT'S STORY", self.text)
        assert case.hours_at_scene(truth) and not case.hours_at_scene(story)
        assert case.keeps_to(truth, inquiry.facts)
        for report in inquiry.reports:
            answer = inquiry.answers[report.number]
            assert report.is_confirmed == case.keeps_to(truth, [answer])
            assert report.sighting.time == (answer.time if report.is_confirmed else answer.time + 30)
        assert len(inquiry.answers) <= 6 and len(find("The constable (?:confirms|finds)", self.text)) <= 2
        assert is_broken == ("THE SUMMING-UP" in self.text)
        if is_broken:
            self.judge_prosecution(cited)
            self.judge_summing_up(cited)
        else:
            self.judge_defence(cited, story)
        self.judge_story(story)
        self.judge_truth(truth)
        return is_broken

    def judge_prosecution(self, cited):
        inquiry = self.inquiry
        [(said, verified)] = find("what the suspect said:(.*) what was verified:(.*) THE SUMMING-UP", self.text)
        assert quoted_statements(said) == sorted(set(cited))
        shown = [(minutes(time), place) for time, place in re.findall(rf"{TIME} {PLACE}", verified)]
        assert shown == sorted({(START, inquiry.case.home), *inquiry.facts})
        too_tight = [(str(change), station) for station, change in inquiry.case.railway.change.items()
                     if inquiry.count_journeys(cited, instant_change_at=station) > 0]
        assert find(r"but for the (\d+) minutes that it takes to change at (\w+)", self.text) == too_tight[:1]

    def judge_defence(self, cited, story):
        inquiry = self.inquiry
        assert ("No accusation is made" in self.text) == (not cited)
        assert statements_in(rf"fits {STATEMENTS} and every verified fact", self.text) == sorted(set(cited))
        if cited:
            needs_another = not inquiry.fits(story, cited)
            assert ("The defence shows" in self.text) == needs_another
            assert not needs_another or inquiry.fits(itinerary(self.case, "The defence shows", self.text), cited)
        missed = statements_in(rf"Citing {STATEMENTS} would have broken", self.text)
        assert len(missed) == (inquiry.fewest_to_cite() or 0)
        assert not missed or inquiry.count_journeys(missed) == 0

    def judge_story(self, story):
        inquiry = self.inquiry
        left_out = inquiry.lies(story)
        assert statements_in(rf"No journey fits all that was said\. This one leaves out {STATEMENTS}", self.text) == left_out
        unchecked = Inquiry(inquiry.case, inquiry.answers, reports=[])
        for more in combinations(inquiry.answers, len(inquiry.answers) - len(left_out) + 1):
            assert unchecked.count_journeys([1, *more]) == 0
        assert inquiry.fits(story, inquiry.statements) == (inquiry.count_journeys(inquiry.statements) > 0)

    def judge_truth(self, truth):
        inquiry, case = self.inquiry, self.case
        hour = case.hours_at_scene(truth)[0]
        assert find(rf"The clock at (\w+) was striking {TIME}", self.text) == [(case.scene, clock(hour))]
        lie_times = {number: inquiry.answers[number].time for number in inquiry.lies(truth)}
        lies = [(str(number), clock(time), case.place_at(truth, time)) for number, time in lie_times.items()]
        assert find(rf"Statement (\d) was a lie: at {TIME} the suspect was {PLACE}", self.text) == lies
        for earlier, needed in self.lies_needed:
            assert hour in needed, "the Sergeant ruled out the real hour"
            assert needed[hour] <= len(earlier.lies(truth))


def play_detective(game, rng):
    innocent = game.inquiry.count_journeys([1])
    assert innocent >= 40 and game.inquiry.count_journeys([]) - innocent >= 40
    assert all(game.inquiry.count_journeys([], [(hour, game.case.scene)]) > 0 for hour in CRIME_HOURS)
    for time in rng.sample(QUESTION_TIMES[2:-2], 6):
        game.send(f"ask {clock(time)}")
    checked = rng.sample(range(2, 8), 2)
    game.judge_theories()
    for number in checked:
        game.send(f"check {number}")
        game.judge_theories()
    assert [report.number for report in game.inquiry.reports] == checked
    cited = checked + [rng.randint(1, 7)] if rng.random() < 0.8 else []
    if game.inquiry.fewest_to_cite() and rng.random() < 0.5:
        cited = rng.sample([number for number in range(1, 8) if number not in checked], 2)  # Bungle it.
    game.send("accuse " + " ".join(map(str, cited)) if cited else "release")
    return game.finish(cited)


def judge_journey_prompt(inquiry, ridden, reply):
    now, station = inquiry.case.end_of(ridden)
    assert f"It's {clock(now)}, and you're at {station}." in reply
    offered = [(train, minutes(time)) for train, time in re.findall(rf"train (\d+) leaves at {TIME}", reply)]
    possible = inquiry.departures(ridden)
    assert set(offered) <= possible
    assert [time for _, time in offered] == sorted(time for _, time in possible)[:5]
    assert ("or done?" in reply) == inquiry.can_stay(ridden)


def ride_command(ride):
    return f"{ride.train} {ride.destination}"


def make_journey(game, rng, ridden):
    """Types rides, good and bad, until the secret journey is made. Returns the last reply."""
    inquiry, case = game.inquiry, game.case
    is_over = False
    while not is_over:
        rides = {ride_command(ride): ride for ride in case.next_rides(ridden)}
        stray = f"{rng.choice(case.railway.trains)} {rng.choice(case.railway.stations)}"
        too_tight = [words for words in map(ride_command, case.next_rides(ridden, change=0)) if words not in rides]
        ride, dash = (rng.choice(choices or [stray]) for choices in (list(rides), too_tight))
        [typed] = rng.choices([ride, dash, stray, "undo", "done", "auto"], weights=[60, 15, 10, 4, 10, 1])
        reply = game.send(typed)
        assert (NO_TRAIN in reply) == (typed == "undo" and not ridden)
        if typed == "undo":
            ridden = without_last_train(ridden)
        elif typed in rides and (demand := inquiry.dead_end(ridden + [rides[typed]])):
            assert game.refusal(demand) in reply
        elif typed in rides:
            ridden = ridden + [rides[typed]]
        elif typed == "done" and (demand := inquiry.unmet_demand(ridden)):
            assert game.refusal(demand) in reply
        is_over = typed == "auto" or (
            inquiry.can_stay(ridden) and (typed == "done" or not inquiry.departures(ridden)))
        assert is_over == ("Your real journey" in reply)
        if not is_over:
            judge_journey_prompt(inquiry, ridden, reply)
    made = itinerary(game.case, "Your real journey", game.text)
    assert inquiry.can_stay(rides_in(reply))
    for time in range(START, case.end_of(ridden).time if typed == "auto" else END, 30):
        assert case.place_at(made, time) == case.place_at(ridden, time)
    return reply


def go_back(game, rng):
    """Types undo at a question, and makes the same journey or a random one. Returns the last reply."""
    typed, text = len(game.session.typed), len(game.text)
    record = game.inquiry.answers, game.inquiry.reports, find(f"Where were you at {TIME}", game.text)[-1]
    was = itinerary(game.case, "Your real journey", game.text)
    reply = game.send("undo")
    assert reply.startswith("\nThe Inspector waits while you think back.\n\nIt's ")
    judge_journey_prompt(game.inquiry, without_last_train(was), reply)
    if rng.random() < 0.3:
        reply = game.send(ride_command(was[-1]))
        reply = game.send("done") if game.inquiry.departures(was) else reply
        assert rides_in(reply) == was
    else:
        reply = make_journey(game, rng, without_last_train(was))
    assert re.fullmatch(r'\nYour real journey.*\n(  train.*\n)+\n"Where were you.*\n\(Really.*\n', reply)
    assert record == (game.inquiry.answers, game.inquiry.reports, find(f"Where were you at {TIME}", game.text)[-1])
    if rides_in(reply) == was:
        game.repeats.append((slice(typed, len(game.session.typed)), slice(text, len(game.text))))
    return reply


def replay_without_repeats(game):
    typed, text = list(game.session.typed), list(game.text)
    for lines, replies in reversed(game.repeats):
        del typed[lines], text[replies]
    assert game.session.replay("".join(typed)) == "".join(text), "making the same journey again changed the game"


def play_suspect(game, rng):
    case, railway = game.case, game.case.railway
    reply = make_journey(game, rng, [])
    second_thoughts = random.Random(str(game.session.command[1:]))
    truth = itinerary(game.case, "Your real journey", game.text)
    while asked := re.search(f"Where were you at {TIME}", reply):
        assert re.search(rf"Really, you were {PLACE}", reply)[1] == case.place_at(truth, minutes(asked[1]))
        if second_thoughts.random() < (0.8 if game.inquiry.reports else 0.15):
            reply = go_back(game, second_thoughts)
            truth = itinerary(game.case, "Your real journey", game.text)
            continue
        answers = game.inquiry.answers
        story = [1, *answers]
        assert game.inquiry.fewest_to_cite() is None
        assert len(game.inquiry.reports) == (1 if len(answers) == 5 else 0)
        left = {
            time: {place: game.inquiry.count_journeys(story, [(time, place)]) for place in railway.stations + railway.trains
                   if place in railway.stations or railway.is_running(place, time)}
            for time in QUESTION_TIMES if time not in dict(answers.values())
        }
        options = left[minutes(asked[1])]
        rank = {time: (max(counts.values()), abs(time - 13 * 60)) for time, counts in left.items()}
        assert rank[minutes(asked[1])] == min(rank.values())
        believable = [place for place in options if options[place] > 0]
        near_misses = [place for place in options if place not in believable and any(
            game.inquiry.count_journeys(story, [(minutes(asked[1]), place)], instant_change_at=station)
            for station in railway.stations)]
        if near_misses and rng.random() < 0.3:
            answer = rng.choice(near_misses)
        elif believable and rng.random() < 0.9:
            hint = " ".join(game.send("hint").split())
            answer = re.search(f"put you {PLACE}", hint)[1]
            assert answer in believable
        else:
            answer = rng.choice(list(options))
        reply = game.send(answer)
        assert game.inquiry.answers == {**answers, len(answers) + 2: (minutes(asked[1]), answer)}
    evidence = game.text.partition("THE ALIBI IS BROKEN")[2].partition("together with")[0]
    cited = quoted_statements(evidence)
    assert len(cited) <= 3 and ("It won't do" in game.text) == bool(cited)
    assert len(cited) == (game.inquiry.fewest_to_cite() or 0)
    assert cited or (len(game.inquiry.answers), len(game.inquiry.reports)) == (6, 2)
    assert truth == itinerary(game.case, "WHAT REALLY HAPPENED", game.text)
    replay_without_repeats(game)
    return game.finish(cited)


def main():
    cases = int(sys.argv[1]) if len(sys.argv) > 1 else 20
    seen = Counter()
    for role, play in [("detective", play_detective), ("suspect", play_suspect)]:
        broken = 0
        for number in range(1, cases + 1):
            game = Game(number, role)
            try:
                broken += play(game, random.Random(number))
            except Exception:
                game.session.kill()
                print(game.text, game.session.advice)
                raise
            seen.update(phrase for phrase in MUST_SEE if find(re.escape(phrase), game.text) or phrase in game.session.advice)
        print(f"as the {role}: {broken} of {cases} alibis were broken")
        assert 0 < broken < cases, "both verdicts should have been refereed"
    for number, opening in HEMMED_IN:
        game, rng = Game(number, "suspect"), random.Random(opening)
        for line in opening.split("; "):
            game.send(line)
        for _ in range(10):
            go_back(game, rng)
        game.send("quit")
        game.session.expect_exit()
        replay_without_repeats(game)
        seen.update(phrase for phrase in MUST_SEE if phrase in game.text)
    print(dict(seen))
    assert set(seen) == set(MUST_SEE), f"never came up: {set(MUST_SEE) - set(seen)}"


main()
