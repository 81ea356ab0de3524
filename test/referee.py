#!/usr/bin/env python3
"""Plays the built program, $PROGRAM, through pipes, and referees each game from what was printed.

It shares nothing with the program: it reads the printed timetable, and walks the day a minute at a
time. To referee more cases, pass their number.
"""
import os
import random
import re
import subprocess
import sys
from collections import Counter, defaultdict
from functools import cached_property, lru_cache
from itertools import combinations

START, END = 9 * 60, 17 * 60
CRIME_HOURS = [hour * 60 for hour in range(11, 16)]
QUESTION_TIMES = range(START + 30, END, 30)
PROMPTS = ("Inspector?", "or release?", "where to?", "or done?", "(Really, ")
TIME = r"(\d\d:\d\d)"
PLACE = r"(?:at|on train) (\w+)"  # A place is a station's name or a train's number.
RIDE = rf"train (\d+) +{TIME} (\w+) +-> {TIME} (\w+)"
NO_WAY = "No trains could get there that day."
NO_TRAIN = "There's no train to take back."
STATEMENTS = r"statements? (\d(?:, \d)*(?: and \d)?)"

# Each of these has to come up in some game, or the rules about it weren't tried.
MUST_SEE = [
    "constable confirms", "finds no witness", "a guard saw", "No accusation is made", "story fits",
    "The defence shows", "would have broken", "This one leaves out", "It could have been done",
    "was a lie", "Not yet.", "That train left", "can't catch it", "After that, you couldn't",
    "The quickest way to", NO_WAY, "Give a station", "ruled out", "would be a lie", "would be lies",
    "can't have been both", "too late", "to change to train", "which the suspect denied",
    "while you think back", "leaves no way to finish", "but it found no witness", NO_TRAIN,
]

# Games that reach the sixth question with a report that hems the journey in, as few random ones do.
HEMMED_IN = [(777, "10 f; 23 a; done; 10; a; a; a; a"), (3, "auto; a; 13; b; 18; b"), (3, "auto; b; b; 13; b; b")]


def minutes(text):
    return int(text[:2]) * 60 + int(text[3:])


def clock(time):
    return f"{time // 60:02}:{time % 60:02}"


def where(place):
    return f"on train {place}" if place.isdigit() else f"at {place}"


def listed(items, conjunction):
    *others, last = map(str, items)
    return f"{', '.join(others)} {conjunction} {last}" if others else last


def rides_in(text):
    return [(train, origin, minutes(departs), to, minutes(arrives))
            for train, departs, origin, arrives, to in re.findall(RIDE, text)]


def quickest(journeys, station):
    """Every journey that ends at the station soonest, by the fewest trains."""
    arriving = [ridden for ridden in journeys if ridden and ridden[-1][3] == station]
    best = min(((ridden[-1][4], len(ridden)) for ridden in arriving), default=None)
    return [ridden for ridden in arriving if (ridden[-1][4], len(ridden)) == best]


@lru_cache(maxsize=16)
def find_unwrapped(pattern, text):
    return re.findall(pattern, " ".join(text.split()))


class Game:
    def __init__(self, number, role):
        self.command = [os.environ["PROGRAM"], "--case", str(number), "--as", role]
        self.process = subprocess.Popen(self.command, stdin=subprocess.PIPE, stdout=subprocess.PIPE, text=True)
        # What's asked of the Sergeant, and the replies, are kept out of `typed` and `text`.
        self.typed, self.text, self.advice = "", "", ""
        self.curiosity = random.Random(f"{number} {role}")
        self.lies_needed = []
        self.repeats = []  # Where in `typed` and `text` the same journey was made again.
        self.read()
        self.change = {name: int(n) for name, n in re.findall(r"(\w+) +(\d+) minutes to change", self.text)}
        self.calls = defaultdict(list)
        for line in self.text.splitlines():
            if line.startswith("Train  "):
                trains = [half.split()[1:] for half in line.split(" | ")]
            elif re.match(r"\w+ +\d\d:\d\d .* \| ", line):
                for numbers, half in zip(trains, line.split(" | ")):
                    station, *times = half.split()
                    for train, time in zip(numbers, times):
                        self.calls[train].append((minutes(time), station))
        [self.scene] = self.find(r"(\w+)\. The station clock")
        [(self.home, self.arrested_at)] = self.find(r"seen at (\w+) at 09:00, was arrested at (\w+)")

    def read(self):
        """Reads to the next prompt, or the end. Returns what was read."""
        before = len(self.text)
        for line in self.process.stdout:
            self.text += line
            if any(prompt in line for prompt in PROMPTS):
                break
        return self.text[before:]

    def send(self, line):
        self.judge_route()
        self.typed += line + "\n"
        print(line, file=self.process.stdin, flush=True)
        return self.read()

    def consult(self, line):
        """Asks the Sergeant, and returns the reply. The same prompt has to follow it."""
        before = self.text
        print(line, file=self.process.stdin, flush=True)
        reply, prompt = self.read()[1:].split("\n\n")
        assert before.endswith(f"\n\n{prompt}")
        self.text = before
        self.advice += f"{line}\n{reply}\n"
        return reply

    def find(self, pattern):
        return find_unwrapped(pattern, self.text)

    def answers(self):
        found = self.find(rf'(\d)\. "At {TIME} I was {PLACE}')
        return {int(number): (minutes(time), place) for number, time, place in found}

    def reports(self):
        """For each check: the statement's number, whether it was confirmed, and the sighting."""
        found = self.find(rf"constable (confirms|finds no witness for) statement (\d)[:.] (?:But )?"
                          rf"a (porter|guard) saw the suspect at {TIME} {PLACE}")
        assert all((witness == "guard") == place.isdigit() for _, _, witness, _, place in found)
        return [(int(number), outcome == "confirms", (minutes(time), place))
                for outcome, number, _, time, place in found]

    def facts(self):
        return [sighting for _, _, sighting in self.reports()] + [(END, self.arrested_at)]

    def count_journeys(self, cited, also=(), facts=None, instant_change_at=None):
        """Counts the journeys that fit the facts and these statements."""
        answers = self.answers()
        change = {**self.change, instant_change_at: 0}
        clues = [*(facts or self.facts()), *(answers[number] for number in cited if number != 1), *also]
        assert all(time % 30 == 0 for time, _ in clues)
        calling = defaultdict(list)
        for train, calls in self.calls.items():
            for stop, (time, station) in enumerate(calls):
                calling[time].append((train, station, stop == len(calls) - 1))
        # A state is a place, and the first minute at which a train can be boarded there.
        states = Counter({(self.home, START): 1})
        for now in range(START, END + 1):
            for train, station, _ in calling[now]:
                states[station, now + change[station]] += states[train, 0]
            for train, station, is_last_stop in calling[now]:
                ready = sum(n for (place, at), n in states.items() if place == station and at <= now)
                states[train, 0] = 0 if is_last_stop else states[train, 0] + ready
            if now % 30 != 0:
                continue  # Every clue is on the hour or the half hour.
            for place, at in list(states):
                denied = 1 in cited and now in CRIME_HOURS and place == self.scene
                if denied or any(time == now and seen != place for time, seen in clues):
                    del states[place, at]
        return sum(states.values())

    def rides_from(self, ridden, change=None):
        """Every ride that could come next, as (train, origin, departs, destination, arrives)."""
        last, _, _, station, now = ridden[-1] if ridden else (None, None, None, self.home, START)
        change = self.change[station] if change is None else change
        for train, calls in self.calls.items():
            ready = now if last in (None, train) else now + change
            for (departs, origin), (arrives, to) in combinations(calls, 2):
                if origin == station and ready <= departs:
                    yield train, origin, departs, to, arrives

    def place_at(self, ridden, time):
        place = self.home
        for train, _, departs, to, arrives in ridden:
            if departs < time:
                place = train if time < arrives else to
        return place

    def journeys_after(self, ridden):
        """This journey, and every way to go on from it by changing trains."""
        yield ridden
        for ride in self.changes_from(*ridden[-1:]):
            yield from self.journeys_after(ridden + [ride])

    @lru_cache(maxsize=1024)
    def changes_from(self, last=None):
        return [ride for ride in self.rides_from([last] if last else []) if not last or ride[0] != last[0]]

    @cached_property
    def journeys(self):
        return list(self.journeys_after([]))

    def keeping_to(self, clues):
        return [ridden for ridden in self.journeys
                if all(self.place_at(ridden, time) == place for time, place in clues)]

    def last_call(self, train, time):
        """When and where the train last left a station, or None if it isn't running."""
        calls = self.calls[train]
        return max(call for call in calls if call[0] < time) if calls[0][0] < time < calls[-1][0] else None

    def judge_route(self):
        """Asks for a random route."""
        time, to = self.curiosity.choice(range(START, END, 30)), self.curiosity.choice(list(self.change))
        running = [train for train in self.calls if self.last_call(train, time)]
        origin = self.curiosity.choice([*self.change, *running, self.curiosity.choice(list(self.calls))])
        reply = self.consult(f"route {origin} {clock(time)} {to}")
        if origin in running:
            departs, station = self.last_call(origin, time)
            firsts = [(origin, station, departs, stop, arrives) for arrives, stop in self.calls[origin] if arrives > time]
        elif origin in self.change and origin != to:
            firsts = self.rides_from([(None, None, None, origin, time)])
        else:
            assert reply.startswith("Give a station")
            return
        best = quickest((ridden for first in firsts for ridden in self.journeys_after([first])), to)
        assert reply.splitlines()[0] == (f"The quickest way to {to}:" if best else NO_WAY)
        assert rides_in(reply) in (best or [[]])

    def judge_theories(self):
        answers = self.answers()
        unwitnessed = {number for number, is_confirmed, _ in self.reports() if not is_confirmed}
        theories = [(ridden, [number for number, (time, place) in answers.items() if self.place_at(ridden, time) != place])
                    for ridden in self.keeping_to(self.facts())]
        rows, needed = ["The Sergeant's theories"], {}
        for hour in CRIME_HOURS:
            ranked = [((len(lies), lies, len(ridden)), ridden) for ridden, lies in theories
                      if self.place_at(ridden, hour) == self.scene and unwitnessed <= set(lies)]
            best, needs = None, "ruled out"
            if ranked:
                best, _ = min(ranked)
                needed[hour], lies, _ = best
                needs = ("no answer need be a lie" if not lies else
                         f"statement {lies[0]} would be a lie" if len(lies) == 1 else
                         f"statements {listed(lies, 'and')} would be lies")
            rows.append(f"{clock(hour)}: {needs}")
            reply = self.consult(f"theory {clock(hour)}")
            assert reply.splitlines()[0] == rows[-1]
            assert rides_in(reply) in ([ridden for rank, ridden in ranked if rank == best] or [[]])
        assert self.consult("theories") == "\n  ".join(rows)
        self.lies_needed.append((answers, needed))

    def judge_summing_up(self, cited):
        [section] = re.findall(r"\n\nTHE SUMMING-UP\n(.*?)\n\nTHE SUSPECT'S STORY", self.text, re.DOTALL)
        words, journeys = self.summing_up(cited)
        assert " ".join(re.sub(RIDE, "", section).split()) == words
        assert rides_in(section) in (journeys or [[]])

    def summing_up(self, cited):
        """What the summing-up has to say, and the journeys that it may show."""
        said = sorted(self.answers()[number] for number in cited if number != 1)
        facts = dict([(START, self.home), *self.facts()])
        for time, place in said:
            if facts.get(time, place) != place:
                return f"The suspect can't have been both {where(place)} and {where(facts[time])} at {clock(time)}.", []

        clues = sorted({*said, *facts.items()})
        for at, (time, place) in enumerate(clues):
            if self.keeping_to(clues[:at + 1]):
                continue
            deadline, station, purpose = time, place, ""
            if place.isdigit():
                departs, station = self.last_call(place, time)
                deadline, purpose = departs - self.change[station], f", to change to train {place}"
            task = (f"After being {where(clues[at - 1][1])} at {clock(clues[at - 1][0])}, "
                    f"the suspect had to reach {station} by {clock(deadline)}{purpose}.")
            best = quickest(self.keeping_to(clues[:at]), station)
            if not best:
                return f"{task} {NO_WAY}", []
            late = best[0][-1][4] - deadline
            assert late > 0
            return f"{task} The quickest way is {late} minute{'' if late == 1 else 's'} too late:", best

        assert 1 in cited
        fitting = self.keeping_to(clues)
        hours = next(hours for size in range(1, 6) for hours in combinations(CRIME_HOURS, size)
                     if all(any(self.place_at(ridden, hour) == self.scene for hour in hours) for ridden in fitting))
        return (f"Every journey that fits the rest is at {self.scene} at {listed(map(clock, hours), 'or')}, "
                "which the suspect denied."), []

    def is_errand_done(self, ridden):
        at_scene = any(self.place_at(ridden, hour) == self.scene for hour in CRIME_HOURS)
        return at_scene and self.place_at(ridden, END) == self.arrested_at

    def demands_met(self, ridden):
        """How far the journey gets through the errand, the sightings and the unwitnessed answers."""
        if not self.is_errand_done(ridden):
            return 0
        if any(self.place_at(ridden, time) != place for time, place in self.facts()):
            return 1
        unwitnessed = [self.answers()[number] for number, is_confirmed, _ in self.reports() if not is_confirmed]
        return 2 if any(self.place_at(ridden, time) == place for time, place in unwitnessed) else 3

    def can_stay(self, ridden):
        return self.demands_met(ridden) == 3

    def can_finish(self, ridden, demands=3):
        aboard = [ridden + [ride] for ride in self.rides_from(ridden) if ride[0] == ridden[-1][0]]
        return any(self.demands_met(journey) >= demands
                   for start in [ridden, *aboard] for journey in self.journeys_after(start))

    def departures(self, ridden):
        return {(ride[0], clock(ride[2])) for ride in self.rides_from(ridden) if self.can_finish(ridden + [ride])}

    def unmet_demand(self, met):
        """What a refusal has to say, if only this many demands can be met."""
        if met == 0:
            return f"be at {self.scene} at 11:00"
        [(number, _, (time, place))] = self.reports()
        return f"You were seen {where(place)} at {clock(time)}" if met == 1 else f"{number} would be true"

    def fewest_to_cite(self):
        """The size of the smallest accusation that would win, or None if none would."""
        numbers = [1, *self.answers()]
        if self.count_journeys(numbers) == 0:
            for size in 1, 2, 3:
                if any(self.count_journeys(cited) == 0 for cited in combinations(numbers, size)):
                    return size
        return None

    def itinerary(self, heading):
        """Checks the rides under the latest such heading against the timetable, and returns where they put you."""
        section = self.text.rsplit(heading, 1)[1].split("\n\n")[0]
        places, station, ready = {}, self.home, START
        for train, departs, origin, arrives, to in re.findall(RIDE, section):
            departs, arrives = minutes(departs), minutes(arrives)
            assert origin == station and ready <= departs < arrives
            assert (departs, origin) in self.calls[train] and (arrives, to) in self.calls[train]
            places.update({time: train if time < arrives else to for time in range(departs + 1, END + 1)})
            station, ready = to, arrives + self.change[to]
        assert station == self.arrested_at
        return lambda time: places.get(time, self.home)

    def finish(self, cited):
        """Checks the ending, and returns whether the alibi was broken."""
        assert self.process.wait() == 0
        unadvised = subprocess.run(self.command, input=self.typed, capture_output=True, text=True)
        assert unadvised.stdout == self.text, "asking the Sergeant changed the game"
        is_broken = "THE ALIBI IS BROKEN" in self.text
        assert is_broken != ("THE ALIBI STANDS" in self.text)
        assert is_broken == (self.count_journeys(cited) == 0)
        truth, story = self.itinerary("WHAT REALLY HAPPENED"), self.itinerary("THE SUSPECT'S STORY")
        assert self.scene in map(truth, CRIME_HOURS) and self.scene not in map(story, CRIME_HOURS)
        assert all(truth(time) == place for time, place in self.facts())
        for number, is_confirmed, (seen_at, _) in self.reports():
            time, place = self.answers()[number]
            assert is_confirmed == (truth(time) == place)
            assert seen_at == (time if is_confirmed else time + 30)
        assert len(self.answers()) <= 6 and len(self.find("The constable (?:confirms|finds)")) <= 2
        assert is_broken == ("THE SUMMING-UP" in self.text)
        if is_broken:
            self.judge_prosecution(cited)
            self.judge_summing_up(cited)
        else:
            self.judge_defence(cited, story)
        self.judge_story(story)
        self.judge_truth(truth)
        return is_broken

    def statements_in(self, pattern):
        """The numbers that the pattern's group lists, or none if it wasn't printed."""
        return [int(number) for number in re.findall(r"\d", "".join(self.find(pattern)))]

    def fits(self, journey, cited):
        clues = self.facts() + [self.answers()[number] for number in cited if number != 1]
        is_denial_false = 1 in cited and self.scene in map(journey, CRIME_HOURS)
        return all(journey(time) == place for time, place in clues) and not is_denial_false

    def judge_prosecution(self, cited):
        [(said, verified)] = self.find("what the suspect said:(.*) what was verified:(.*) THE SUMMING-UP")
        assert [int(number) for number in re.findall(r'(\d)\. "', said)] == sorted(set(cited))
        listed = [(minutes(time), place) for time, place in re.findall(rf"{TIME} {PLACE}", verified)]
        assert listed == sorted({(START, self.home), *self.facts()})
        too_tight = [(str(change), station) for station, change in self.change.items()
                     if self.count_journeys(cited, instant_change_at=station) > 0]
        assert self.find(r"but for the (\d+) minutes that it takes to change at (\w+)") == too_tight[:1]

    def judge_defence(self, cited, story):
        assert ("No accusation is made" in self.text) == (not cited)
        assert self.statements_in(rf"fits {STATEMENTS} and every verified fact") == sorted(set(cited))
        if cited:
            needs_another = not self.fits(story, cited)
            assert ("The defence shows" in self.text) == needs_another
            assert not needs_another or self.fits(self.itinerary("The defence shows"), cited)
        missed = self.statements_in(rf"Citing {STATEMENTS} would have broken")
        assert len(missed) == (self.fewest_to_cite() or 0)
        assert not missed or self.count_journeys(missed) == 0

    def judge_story(self, story):
        answers, arrest = self.answers(), [(END, self.arrested_at)]
        left_out = [number for number, (time, place) in answers.items() if story(time) != place]
        assert self.statements_in(rf"No journey fits all that was said\. This one leaves out {STATEMENTS}") == left_out
        for more in combinations(answers, len(answers) - len(left_out) + 1):
            assert self.count_journeys([1, *more], facts=arrest) == 0
        assert self.fits(story, [1, *answers]) == (self.count_journeys([1, *answers]) > 0)

    def judge_truth(self, truth):
        hour = next(hour for hour in CRIME_HOURS if truth(hour) == self.scene)
        assert self.find(rf"The clock at (\w+) was striking {TIME}") == [(self.scene, clock(hour))]
        lies = [(str(number), clock(time), truth(time))
                for number, (time, place) in self.answers().items() if truth(time) != place]
        assert self.find(rf"Statement (\d) was a lie: at {TIME} the suspect was {PLACE}") == lies
        for answers, needed in self.lies_needed:
            assert hour in needed, "the Sergeant ruled out the real hour"
            assert needed[hour] <= sum(truth(time) != place for time, place in answers.values())


def play_detective(game, rng):
    innocent = game.count_journeys([1])
    assert innocent >= 40 and game.count_journeys([]) - innocent >= 40
    assert all(game.count_journeys([], [(hour, game.scene)]) > 0 for hour in CRIME_HOURS)
    for time in rng.sample(QUESTION_TIMES[2:-2], 6):
        game.send(f"ask {clock(time)}")
    checked = rng.sample(range(2, 8), 2)
    game.judge_theories()
    for number in checked:
        game.send(f"check {number}")
        game.judge_theories()
    assert [number for number, _, _ in game.reports()] == checked
    cited = checked + [rng.randint(1, 7)] if rng.random() < 0.8 else []
    if game.fewest_to_cite() and rng.random() < 0.5:
        cited = rng.sample([number for number in range(1, 8) if number not in checked], 2)  # Bungle it.
    game.send("accuse " + " ".join(map(str, cited)) if cited else "release")
    return game.finish(cited)


def without_last_train(ridden):
    kept = list(ridden)
    while kept and kept[-1][0] == ridden[-1][0]:
        kept.pop()
    return kept


def judge_journey_prompt(game, ridden, reply):
    *_, station, now = ridden[-1] if ridden else (game.home, START)
    assert f"It's {clock(now)}, and you're at {station}." in reply
    offered, possible = re.findall(rf"train (\d+) leaves at {TIME}", reply), game.departures(ridden)
    assert set(offered) <= possible
    assert [time for _, time in offered] == sorted(time for _, time in possible)[:5]
    assert ("or done?" in reply) == game.can_stay(ridden)


def make_journey(game, rng, ridden):
    """Types rides, good and bad, until the secret journey is made. Returns the last reply."""
    is_over = False
    while not is_over:
        rides = {f"{ride[0]} {ride[3]}": ride for ride in game.rides_from(ridden)}
        stray = f"{rng.choice(list(game.calls))} {rng.choice(list(game.change))}"
        hurried = [f"{ride[0]} {ride[3]}" for ride in game.rides_from(ridden, change=0)]
        too_tight = [words for words in hurried if words not in rides]
        ride, dash = (rng.choice(choices or [stray]) for choices in (list(rides), too_tight))
        [typed] = rng.choices([ride, dash, stray, "undo", "done", "auto"], weights=[60, 15, 10, 4, 10, 1])
        reply = game.send(typed)
        assert (NO_TRAIN in reply) == (typed == "undo" and not ridden)
        if typed == "undo":
            ridden = without_last_train(ridden)
        elif typed in rides and game.can_finish(ridden + [rides[typed]]):
            ridden = ridden + [rides[typed]]
        elif typed in rides:
            met = sum(game.can_finish(ridden + [rides[typed]], demands) for demands in (1, 2))
            assert game.unmet_demand(met) in reply
        elif typed == "done" and not game.can_stay(ridden):
            assert game.unmet_demand(game.demands_met(ridden)) in reply
        is_over = typed == "auto" or (
            game.can_stay(ridden) and (typed == "done" or not game.departures(ridden)))
        assert is_over == ("Your real journey" in reply)
        if not is_over:
            judge_journey_prompt(game, ridden, reply)
    now = ridden[-1][4] if ridden else START
    made = game.itinerary("Your real journey")
    assert game.can_stay(rides_in(reply))
    for time in range(START, now if typed == "auto" else END, 30):
        assert made(time) == game.place_at(ridden, time)
    return reply


def go_back(game, rng):
    """Types undo at a question, and makes the same journey or a random one. Returns the last reply."""
    typed, text = len(game.typed), len(game.text)
    record = game.answers(), game.reports(), game.find(f"Where were you at {TIME}")[-1]
    was = rides_in(game.text.rsplit("Your real journey", 1)[1].split("\n\n")[0])
    reply = game.send("undo")
    assert reply.startswith("\nThe Inspector waits while you think back.\n\nIt's ")
    judge_journey_prompt(game, without_last_train(was), reply)
    if rng.random() < 0.3:
        reply = game.send(f"{was[-1][0]} {was[-1][3]}")
        reply = game.send("done") if game.departures(was) else reply
        assert rides_in(reply) == was
    else:
        reply = make_journey(game, rng, without_last_train(was))
    assert re.fullmatch(r'\nYour real journey.*\n(  train.*\n)+\n"Where were you.*\n\(Really.*\n', reply)
    assert record == (game.answers(), game.reports(), game.find(f"Where were you at {TIME}")[-1])
    if rides_in(reply) == was:
        game.repeats.append((slice(typed, len(game.typed)), slice(text, len(game.text))))
    return reply


def replay_without_repeats(game):
    typed, text = list(game.typed), list(game.text)
    for lines, replies in reversed(game.repeats):
        del typed[lines], text[replies]
    straight = subprocess.run(game.command, input="".join(typed), capture_output=True, text=True)
    assert straight.stdout == "".join(text), "making the same journey again changed the game"


def play_suspect(game, rng):
    places = list(game.change) + list(game.calls)
    reply = make_journey(game, rng, [])
    second_thoughts = random.Random(str(game.command[1:]))
    truth = game.itinerary("Your real journey")
    while asked := re.search(f"Where were you at {TIME}", reply):
        assert re.search(rf"Really, you were {PLACE}", reply)[1] == truth(minutes(asked[1]))
        if second_thoughts.random() < (0.8 if game.reports() else 0.15):
            reply = go_back(game, second_thoughts)
            truth = game.itinerary("Your real journey")
            continue
        answers = game.answers()
        story = [1, *answers]
        assert game.fewest_to_cite() is None
        assert len(game.reports()) == (1 if len(answers) == 5 else 0)
        left = {
            time: {place: game.count_journeys(story, [(time, place)]) for place in places
                   if place in game.change or game.calls[place][0][0] < time < game.calls[place][-1][0]}
            for time in QUESTION_TIMES if time not in dict(answers.values())
        }
        options = left[minutes(asked[1])]
        rank = {time: (max(counts.values()), abs(time - 13 * 60)) for time, counts in left.items()}
        assert rank[minutes(asked[1])] == min(rank.values())
        believable = [place for place in options if options[place] > 0]
        near_misses = [place for place in options if place not in believable and any(
            game.count_journeys(story, [(minutes(asked[1]), place)], instant_change_at=station)
            for station in game.change)]
        if near_misses and rng.random() < 0.3:
            answer = rng.choice(near_misses)
        elif believable and rng.random() < 0.9:
            hint = " ".join(game.send("hint").split())
            answer = re.search(f"put you {PLACE}", hint)[1]
            assert answer in believable
        else:
            answer = rng.choice(list(options))
        reply = game.send(answer)
        assert game.answers() == {**answers, len(answers) + 2: (minutes(asked[1]), answer)}
    evidence = game.text.partition("THE ALIBI IS BROKEN")[2].partition("together with")[0]
    cited = [int(number) for number in re.findall(r'(\d)\. "', evidence)]
    assert len(cited) <= 3 and ("It won't do" in game.text) == bool(cited)
    assert len(cited) == (game.fewest_to_cite() or 0)
    assert cited or (len(game.answers()), len(game.reports())) == (6, 2)
    assert all(truth(time) == game.itinerary("WHAT REALLY HAPPENED")(time) for time in range(START, END, 30))
    replay_without_repeats(game)
    return game.finish(cited)


def main():
    cases = int(sys.argv[1]) if len(sys.argv) > 1 else 20
    seen = Counter()
    for role, play in [("detective", play_detective), ("suspect", play_suspect)]:
        broken = 0
        for number in range(1, cases + 1):
            game = Game(number, role)
            try:
                broken += play(game, random.Random(number))
            except Exception:
                game.process.kill()
                print(game.text, game.advice)
                raise
            seen.update(phrase for phrase in MUST_SEE if game.find(re.escape(phrase)) or phrase in game.advice)
        print(f"as the {role}: {broken} of {cases} alibis were broken")
        assert 0 < broken < cases, "both verdicts should have been refereed"
    for number, opening in HEMMED_IN:
        game, rng = Game(number, "suspect"), random.Random(opening)
        for line in opening.split("; "):
            game.send(line)
        for _ in range(10):
            go_back(game, rng)
        game.send("quit")
        assert game.process.wait() == 0
        replay_without_repeats(game)
        seen.update(phrase for phrase in MUST_SEE if phrase in game.text)
    print(dict(seen))
    assert set(seen) == set(MUST_SEE), f"never came up: {set(MUST_SEE) - set(seen)}"


main()
