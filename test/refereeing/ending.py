"""Judges the ending: the verdict and its reason, the summing-up, and both itineraries.

`cited` has the numbers of the statements that the detective cited, and `text` is the whole game.
"""
import re
from itertools import combinations

from .model import CRIME_HOURS, START, Inquiry, Whereabouts, quickest
from .reading import (NO_WAY, PLACE, RIDE, STATEMENTS, TIME, clock, find, itinerary, listed, minutes,
                      quoted_statements, rides_in, statements_in, where)


def judge(inquiry, cited, text):
    """Checks the ending, and returns whether the alibi was broken."""
    case = inquiry.case
    is_broken = "THE ALIBI IS BROKEN" in text
    assert is_broken != ("THE ALIBI STANDS" in text)
    assert is_broken == (inquiry.count_journeys(cited) == 0)
    truth, story = itinerary(case, "WHAT REALLY HAPPENED", text), itinerary(case, "THE SUSPECT'S STORY", text)
    assert case.hours_at_scene(truth) and not case.hours_at_scene(story)
    assert case.keeps_to(truth, inquiry.facts)
    for report in inquiry.reports:
        answer = inquiry.answers[report.number]
        assert report.is_confirmed == case.keeps_to(truth, [answer])
        assert report.sighting.time == (answer.time if report.is_confirmed else answer.time + 30)
    assert len(inquiry.answers) <= 6 and len(find("The constable (?:confirms|finds)", text)) <= 2
    assert is_broken == ("THE SUMMING-UP" in text)
    if is_broken:
        judge_prosecution(inquiry, cited, text)
        judge_summing_up(inquiry, cited, text)
    else:
        judge_defence(inquiry, cited, story, text)
    judge_story(inquiry, story, text)
    judge_truth(inquiry, truth, text)
    return is_broken


def judge_prosecution(inquiry, cited, text):
    [(said, verified)] = find("what the suspect said:(.*) what was verified:(.*) THE SUMMING-UP", text)
    assert quoted_statements(said) == sorted(set(cited))
    shown = [(minutes(time), place) for time, place in re.findall(rf"{TIME} {PLACE}", verified)]
    assert shown == sorted({(START, inquiry.case.home), *inquiry.facts})
    too_tight = [(str(change), station) for station, change in inquiry.case.railway.change.items()
                 if inquiry.count_journeys(cited, instant_change_at=station) > 0]
    assert find(r"but for the (\d+) minutes that it takes to change at (\w+)", text) == too_tight[:1]


def judge_defence(inquiry, cited, story, text):
    assert ("No accusation is made" in text) == (not cited)
    assert statements_in(rf"fits {STATEMENTS} and every verified fact", text) == sorted(set(cited))
    if cited:
        needs_another = not inquiry.fits(story, cited)
        assert ("The defence shows" in text) == needs_another
        assert not needs_another or inquiry.fits(itinerary(inquiry.case, "The defence shows", text), cited)
    missed = statements_in(rf"Citing {STATEMENTS} would have broken", text)
    assert len(missed) == (inquiry.fewest_to_cite() or 0)
    assert not missed or inquiry.count_journeys(missed) == 0


def judge_story(inquiry, story, text):
    left_out = inquiry.lies(story)
    assert statements_in(rf"No journey fits all that was said\. This one leaves out {STATEMENTS}", text) == left_out
    unchecked = Inquiry(inquiry.case, inquiry.answers, reports=[])
    for more in combinations(inquiry.answers, len(inquiry.answers) - len(left_out) + 1):
        assert unchecked.count_journeys([1, *more]) == 0
    assert inquiry.fits(story, inquiry.statements) == (inquiry.count_journeys(inquiry.statements) > 0)


def judge_truth(inquiry, truth, text):
    case = inquiry.case
    hour = case.hours_at_scene(truth)[0]
    assert find(rf"The clock at (\w+) was striking {TIME}", text) == [(case.scene, clock(hour))]
    lie_times = {number: inquiry.answers[number].time for number in inquiry.lies(truth)}
    lies = [(str(number), clock(time), case.place_at(truth, time)) for number, time in lie_times.items()]
    assert find(rf"Statement (\d) was a lie: at {TIME} the suspect was {PLACE}", text) == lies


def judge_summing_up(inquiry, cited, text):
    [section] = re.findall(r"\n\nTHE SUMMING-UP\n(.*?)\n\nTHE SUSPECT'S STORY", text, re.DOTALL)
    words, journeys = summing_up(inquiry, cited)
    assert " ".join(re.sub(RIDE, "", section).split()) == words
    assert rides_in(section) in (journeys or [[]])


def summing_up(inquiry, cited):
    """What the summing-up has to say, and the journeys that it may show."""
    case = inquiry.case
    said = sorted(inquiry.said(cited))
    facts = dict([(START, case.home), *inquiry.facts])
    for time, place in said:
        if facts.get(time, place) != place:
            return f"The suspect can't have been both {where(place)} and {where(facts[time])} at {clock(time)}.", []

    clues = sorted({*said, *map(Whereabouts._make, facts.items())})
    for at, (time, place) in enumerate(clues):
        if case.journeys_keeping_to(clues[:at + 1]):
            continue
        deadline, station, purpose = time, place, ""
        if place.isdigit():
            departs, station = case.railway.last_call(place, time)
            deadline, purpose = departs - case.railway.change[station], f", to change to train {place}"
        before = clues[at - 1]
        task = (f"After being {where(before.place)} at {clock(before.time)}, "
                f"the suspect had to reach {station} by {clock(deadline)}{purpose}.")
        best = quickest(case.journeys_keeping_to(clues[:at]), station)
        if not best:
            return f"{task} {NO_WAY}", []
        late = case.end_of(best[0]).time - deadline
        assert late > 0
        return f"{task} The quickest way is {late} minute{'' if late == 1 else 's'} too late:", best

    assert 1 in cited
    visits = [set(case.hours_at_scene(ridden)) for ridden in case.journeys_keeping_to(clues)]
    hours = next(hours for size in range(1, 6) for hours in combinations(CRIME_HOURS, size)
                 if all(visited & set(hours) for visited in visits))
    return (f"Every journey that fits the rest is at {case.scene} at {listed(map(clock, hours), 'or')}, "
            "which the suspect denied."), []
