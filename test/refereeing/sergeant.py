"""Asks the Sergeant for routes and theories, and judges the replies."""
from typing import NamedTuple

from .model import CRIME_HOURS, END, START, Inquiry, Ride, quickest
from .reading import NO_WAY, clock, listed, rides_in


class Theories(NamedTuple):
    """How many lies the Sergeant said that each hour needed, at this point in the inquiry."""
    inquiry: Inquiry
    lies_needed: dict  # An hour that was ruled out isn't here.


def judge_route(session, railway, rng):
    """Asks for a random route."""
    time, to = rng.choice(range(START, END, 30)), rng.choice(railway.stations)
    running = [train for train in railway.trains if railway.is_running(train, time)]
    origin = rng.choice([*railway.stations, *running, rng.choice(railway.trains)])
    reply = session.consult(f"route {origin} {clock(time)} {to}")
    if origin in running:
        left = railway.last_call(origin, time)
        firsts = [Ride(origin, left.station, left.time, stop.station, stop.time)
                  for stop in railway.calls[origin] if stop.time > time]
    elif origin in railway.stations and origin != to:
        firsts = railway.rides_from(origin, time)
    else:
        assert reply.startswith("Give a station")
        return
    best = quickest((ridden for first in firsts for ridden in railway.journeys_after([first])), to)
    assert reply.splitlines()[0] == (f"The quickest way to {to}:" if best else NO_WAY)
    assert rides_in(reply) in (best or [[]])


def judge_theories(session, inquiry):
    """Asks for every theory, and returns the Theories, to be judged again once the truth is out."""
    case = inquiry.case
    theories = [(ridden, inquiry.lies(ridden)) for ridden in case.journeys_keeping_to(inquiry.facts)]
    rows, needed = ["The Sergeant's theories"], {}
    for hour in CRIME_HOURS:
        ranked = [((len(lies), lies, len(ridden)), ridden) for ridden, lies in theories
                  if case.place_at(ridden, hour) == case.scene and inquiry.unwitnessed <= set(lies)]
        best, needs = None, "ruled out"
        if ranked:
            best, _ = min(ranked)
            needed[hour], lies, _ = best
            needs = ("no answer need be a lie" if not lies else
                     f"statement {lies[0]} would be a lie" if len(lies) == 1 else
                     f"statements {listed(lies, 'and')} would be lies")
        rows.append(f"{clock(hour)}: {needs}")
        reply = session.consult(f"theory {clock(hour)}")
        assert reply.splitlines()[0] == rows[-1]
        assert rides_in(reply) in ([ridden for rank, ridden in ranked if rank == best] or [[]])
    assert session.consult("theories") == "\n  ".join(rows)
    return Theories(inquiry, needed)


def judge_theories_against(truth, theories):
    hour = theories.inquiry.case.hours_at_scene(truth)[0]
    assert hour in theories.lies_needed, "the Sergeant ruled out the real hour"
    assert theories.lies_needed[hour] <= len(theories.inquiry.lies(truth))
