"""The railway and the rules of the game, worked out afresh. Nothing here reads or prints.

A place is a station's name or a train's number, and a journey, or `ridden`, is a list of Rides.
"""
from collections import Counter, defaultdict
from enum import IntEnum
from functools import cached_property, lru_cache
from itertools import combinations
from typing import NamedTuple

START, END = 9 * 60, 17 * 60
CRIME_HOURS = [hour * 60 for hour in range(11, 16)]
QUESTION_TIMES = range(START + 30, END, 30)


class Call(NamedTuple):
    time: int
    station: str


class Ride(NamedTuple):
    train: str
    origin: str
    departs: int
    destination: str
    arrives: int


class Whereabouts(NamedTuple):
    time: int
    place: str


class Report(NamedTuple):
    """What the constable found on checking the statement with this number."""
    number: int
    is_confirmed: bool
    sighting: Whereabouts


class Demand(IntEnum):
    """What a real journey has to keep to, in the order that a refusal goes by."""
    ERRAND = 1  # Commit the crime, and reach the arrest.
    SIGHTING = 2  # Be where the constable says.
    LIE = 3  # Keep false an answer that found no witness.


def quickest(journeys, station):
    """Every journey that ends at the station soonest, by the fewest trains."""
    arriving = [ridden for ridden in journeys if ridden and ridden[-1].destination == station]
    best = min(((ridden[-1].arrives, len(ridden)) for ridden in arriving), default=None)
    return [ridden for ridden in arriving if (ridden[-1].arrives, len(ridden)) == best]


def without_last_train(ridden):
    kept = list(ridden)
    while kept and kept[-1].train == ridden[-1].train:
        kept.pop()
    return kept


class Railway:
    def __init__(self, change, calls):
        """`change` has each station's minutes to change trains, and `calls` each train's Calls in order."""
        self.change, self.calls = change, calls
        self.stations, self.trains = list(change), list(calls)

    def is_running(self, train, time):
        return self.calls[train][0].time < time < self.calls[train][-1].time

    def last_call(self, train, time):
        """When and where a running train last left a station."""
        assert self.is_running(train, time)
        return max(call for call in self.calls[train] if call.time < time)

    def rides_from(self, station, time):
        """Every ride that leaves the station at this time or later."""
        return [Ride(train, station, boarding.time, leaving.station, leaving.time)
                for train, calls in self.calls.items() for boarding, leaving in combinations(calls, 2)
                if boarding.station == station and time <= boarding.time]

    def rides_after(self, last, change=None):
        """Every ride that could follow this one. Staying aboard takes no time."""
        change = self.change[last.destination] if change is None else change
        return [ride for ride in self.rides_from(last.destination, last.arrives)
                if ride.train == last.train or last.arrives + change <= ride.departs]

    @lru_cache(maxsize=1024)
    def changes_after(self, last):
        return [ride for ride in self.rides_after(last) if ride.train != last.train]

    def journeys_after(self, ridden):
        """This journey, which has at least one ride, and every way to go on from it by changing trains."""
        yield ridden
        for ride in self.changes_after(ridden[-1]):
            yield from self.journeys_after(ridden + [ride])


class Case:
    def __init__(self, railway, scene, home, arrested_at):
        self.railway, self.scene, self.home, self.arrested_at = railway, scene, home, arrested_at

    def next_rides(self, ridden, change=None):
        return self.railway.rides_after(ridden[-1], change) if ridden else self.railway.rides_from(self.home, START)

    def end_of(self, ridden):
        """When and where the journey has got to."""
        return Whereabouts(ridden[-1].arrives, ridden[-1].destination) if ridden else Whereabouts(START, self.home)

    def place_at(self, ridden, time):
        place = self.home
        for ride in ridden:
            if ride.departs < time:
                place = ride.train if time < ride.arrives else ride.destination
        return place

    def keeps_to(self, ridden, clues):
        return all(self.place_at(ridden, time) == place for time, place in clues)

    def hours_at_scene(self, ridden):
        return [hour for hour in CRIME_HOURS if self.place_at(ridden, hour) == self.scene]

    def is_possible(self, ridden):
        """Whether these rides lead from home to the arrest, with time for a change between each two."""
        calls, station, ready = self.railway.calls, self.home, START
        for ride in ridden:
            if not (ride.origin == station and ready <= ride.departs < ride.arrives
                    and Call(ride.departs, ride.origin) in calls[ride.train]
                    and Call(ride.arrives, ride.destination) in calls[ride.train]):
                return False
            station, ready = ride.destination, ride.arrives + self.railway.change[ride.destination]
        return station == self.arrested_at

    @cached_property
    def journeys(self):
        """Every journey from home, wherever it ends."""
        return [[], *(ridden for first in self.next_rides([]) for ridden in self.railway.journeys_after([first]))]

    def journeys_keeping_to(self, clues):
        return [ridden for ridden in self.journeys if self.keeps_to(ridden, clues)]

    def count_journeys(self, clues, is_denied, instant_change_at=None):
        """Counts the journeys that fit the clues, and the denial if `is_denied`, a minute at a time."""
        assert all(time % 30 == 0 for time, _ in clues)
        change = {**self.railway.change, instant_change_at: 0}
        calling = defaultdict(list)
        for train, calls in self.railway.calls.items():
            for stop, (time, station) in enumerate(calls):
                calling[time].append((train, station, stop == len(calls) - 1))
        # A state is a place, and the first minute at which a train can be boarded there.
        states = Counter({(self.home, START): 1})
        for now in range(START, END + 1):
            for train, station, _ in calling[now]:
                states[station, now + change[station]] += states[train, 0]
            for train, station, is_last_stop in calling[now]:
                ready = sum(n for (place, at), n in states.items() if place == station and at <= now)
                states[train, 0] = 0 if is_last_stop else states[train, 0] + ready
            if now % 30 != 0:
                continue  # Every clue is on the hour or the half hour.
            for place, at in list(states):
                denied = is_denied and now in CRIME_HOURS and place == self.scene
                if denied or any(time == now and seen != place for time, seen in clues):
                    del states[place, at]
        return sum(states.values())


class Inquiry:
    """What's been said and verified. `answers` goes by statement number, and statement 1 is the denial."""

    def __init__(self, case, answers, reports):
        self.case, self.answers, self.reports = case, answers, reports
        self.facts = [report.sighting for report in reports] + [Whereabouts(END, case.arrested_at)]
        self.unwitnessed = {report.number for report in reports if not report.is_confirmed}
        self.statements = [1, *answers]

    def said(self, cited):
        return [self.answers[number] for number in cited if number != 1]

    def lies(self, ridden):
        """The numbers of the answers that the journey doesn't fit."""
        return [number for number, answer in self.answers.items() if not self.case.keeps_to(ridden, [answer])]

    def fits(self, ridden, cited):
        is_denial_false = 1 in cited and bool(self.case.hours_at_scene(ridden))
        return self.case.keeps_to(ridden, self.facts + self.said(cited)) and not is_denial_false

    def count_journeys(self, cited, also=(), instant_change_at=None):
        """Counts the journeys that fit the facts, these statements, and the clues in `also`."""
        return self.case.count_journeys([*self.facts, *self.said(cited), *also], 1 in cited, instant_change_at)

    def fewest_to_cite(self):
        """The size of the smallest accusation that would win, or None if none would."""
        if self.count_journeys(self.statements) == 0:
            for size in 1, 2, 3:
                if any(self.count_journeys(cited) == 0 for cited in combinations(self.statements, size)):
                    return size
        return None

    def unmet_demand(self, ridden):
        """The first Demand that a real journey would fail if it ended here, or None."""
        if not self.case.hours_at_scene(ridden) or self.case.place_at(ridden, END) != self.case.arrested_at:
            return Demand.ERRAND
        if not self.case.keeps_to(ridden, self.facts):
            return Demand.SIGHTING
        if not self.unwitnessed <= set(self.lies(ridden)):
            return Demand.LIE
        return None

    def can_stay(self, ridden):
        return self.unmet_demand(ridden) is None

    def dead_end(self, ridden):
        """None if the real journey can be finished from here. Otherwise, the Demand that stops the best try."""
        aboard = [ridden + [ride] for ride in self.case.next_rides(ridden) if ride.train == ridden[-1].train]
        furthest = Demand.ERRAND
        for start in [ridden, *aboard]:
            for journey in self.case.railway.journeys_after(start):
                demand = self.unmet_demand(journey)
                if demand is None:
                    return None
                furthest = max(furthest, demand)
        return furthest

    def departures(self, ridden):
        """Each train that leaves a way to finish the real journey, and when it goes."""
        return {(ride.train, ride.departs) for ride in self.case.next_rides(ridden)
                if self.dead_end(ridden + [ride]) is None}
