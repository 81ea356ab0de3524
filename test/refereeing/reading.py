"""Reads the game's output into the model's terms, and writes times and places as the game does."""
import re
from collections import defaultdict
from functools import lru_cache

from .model import Call, Case, Inquiry, Railway, Report, Ride, Whereabouts

TIME = r"(\d\d:\d\d)"
PLACE = r"(?:at|on train) (\w+)"
RIDE = rf"train (\d+) +{TIME} (\w+) +-> {TIME} (\w+)"
STATEMENTS = r"statements? (\d(?:, \d)*(?: and \d)?)"
NO_WAY = "No trains could get there that day."
NO_TRAIN = "There's no train to take back."


def minutes(text):
    return int(text[:2]) * 60 + int(text[3:])


def clock(time):
    return f"{time // 60:02}:{time % 60:02}"


def where(place):
    return f"on train {place}" if place.isdigit() else f"at {place}"


def listed(items, conjunction):
    *others, last = map(str, items)
    return f"{', '.join(others)} {conjunction} {last}" if others else last


@lru_cache(maxsize=16)
def find(pattern, text):
    """Every match, wherever the lines broke."""
    return re.findall(pattern, " ".join(text.split()))


def statements_in(pattern, text):
    """The numbers that the pattern's group lists, or none if it wasn't printed."""
    return [int(number) for number in re.findall(r"\d", "".join(find(pattern, text)))]


def quoted_statements(text):
    """The numbers of the statements that are quoted in full."""
    return [int(number) for number in re.findall(r'(\d)\. "', text)]


def rides_in(text):
    return [Ride(train, origin, minutes(departs), destination, minutes(arrives))
            for train, departs, origin, arrives, destination in re.findall(RIDE, text)]


def itinerary(case, heading, text):
    """The rides under the latest such heading, which have to be a possible journey."""
    ridden = rides_in(text.rsplit(heading, 1)[1].split("\n\n")[0])
    assert case.is_possible(ridden)
    return ridden


def read_railway(text):
    change = {name: int(n) for name, n in re.findall(r"(\w+) +(\d+) minutes to change", text)}
    calls = defaultdict(list)
    for line in text.splitlines():
        if line.startswith("Train  "):
            trains = [half.split()[1:] for half in line.split(" | ")]
        elif re.match(r"\w+ +\d\d:\d\d .* \| ", line):
            for numbers, half in zip(trains, line.split(" | ")):
                station, *times = half.split()
                for train, time in zip(numbers, times):
                    calls[train].append(Call(minutes(time), station))
    return Railway(change, dict(calls))


def read_case(text):
    [scene] = find(r"(\w+)\. The station clock", text)
    [(home, arrested_at)] = find(r"seen at (\w+) at 09:00, was arrested at (\w+)", text)
    return Case(read_railway(text), scene, home, arrested_at)


def read_inquiry(case, text):
    answers = find(rf'(\d)\. "At {TIME} I was {PLACE}', text)
    reports = find(rf"constable (confirms|finds no witness for) statement (\d)[:.] (?:But )?"
                   rf"a (porter|guard) saw the suspect at {TIME} {PLACE}", text)
    assert all((witness == "guard") == place.isdigit() for _, _, witness, _, place in reports)
    return Inquiry(case,
                   {int(number): Whereabouts(minutes(time), place) for number, time, place in answers},
                   [Report(int(number), outcome == "confirms", Whereabouts(minutes(time), place))
                    for outcome, number, _, time, place in reports])
