#!/usr/bin/env python3
"""Races corrected entries on the built server, in ten events at a time."""
import json
from collections import Counter
from concurrent.futures import ThreadPoolExecutor
from built_server import LANES, call, run, sign_in

ROUNDS = 100
CLEAN = {"touch": 2500, "departure": 2510}


def at_once(head, *requests):
    """Returns each request's error code, or None where it was accepted."""
    with ThreadPoolExecutor(len(requests)) as pool:
        replies = pool.map(lambda request: call(head, *request, None), requests)
        return [json.loads(text)["code"] if reply.status >= 300 else None for reply, text in replies]


def entry(event, lane, team):
    return {"event": event, "heat": 1, "lane": lane, "team": team, "legs": 2}


def enter(head, event, lane, team):
    """Returns the relay's path."""
    return f"/relays/{json.loads(call(head, 'POST', '/meets/1/relays', entry(event, lane, team), 201)[1])['id']}"


def swim(head, relay):
    """Returns the exchange's path."""
    call(head, "PUT", f"{relay}/finish", {"time": 10290})
    return f"/exchanges/{json.loads(call(head, 'PUT', f'{relay}/exchanges/1', CLEAN)[1])['id']}"


def rows(head, event):
    return call(head, "GET", f"/meets/1/events/{event}/results.csv")[1].splitlines()[1:]


def race_for_lane(head, event):
    """Two relays are moved to one lane, as a third is entered there."""
    moves = [("PATCH", enter(head, event, lane, team), {"lane": 3}) for lane, team in [(1, "Bass"), (2, "Cod")]]
    codes = at_once(head, *moves, ("POST", "/meets/1/relays", entry(event, 3, "Eels")))
    assert Counter(codes) == {None: 1, "lane_taken": 2}, codes

    winner = ["Bass", "Cod", "Eels"][codes.index(None)]
    lanes = {"Bass": 1, "Cod": 2, winner: 3}
    assert rows(head, event) == sorted(f",1,{lane},{team},,pending,,provisional" for team, lane in lanes.items())
    return f"{winner} got the lane"


def race_on_relay(head, event):
    """Three of a relay's fields are corrected, as its exchange and its finish are recorded."""
    bass = enter(head, event, 1, "Bass")
    corrections = [("PATCH", bass, fields) for fields in [{"heat": 2}, {"lane": 3}, {"team": "Sea Bass"}]]
    recordings = [("PUT", f"{bass}/exchanges/1", CLEAN), ("PUT", f"{bass}/finish", {"time": 10290})]
    codes = at_once(head, *corrections, *recordings)
    assert codes == [None] * 5, codes
    assert rows(head, event) == ["1,2,3,Sea Bass,10290,legal,,provisional"]
    return "all were saved"


def race_into_final(head, event):
    """A relay is doubted and moved to an event, as that's made final. The last is refused."""
    swim(head, enter(head, event, 1, "Seals"))
    cod = enter(head, event + 1, 2, "Cod")
    doubt = ("POST", f"{swim(head, cod)}/doubt", {"reason": "Splash"})
    codes = at_once(head, doubt, ("PATCH", cod, {"event": event}), ("POST", f"/meets/1/events/{event}/final", None))

    outcome = (codes, rows(head, event))
    assert outcome in (
        (["event_final", None, None], ["1,1,1,Seals,10290,legal,,final", "1,1,2,Cod,10290,legal,,final"]),
        ([None, "event_final", None], ["1,1,1,Seals,10290,legal,,final"]),
        ([None, None, "not_settled"], [",1,1,Seals,10290,legal,,provisional", ",1,2,Cod,,pending,,provisional"]),
    ), outcome
    return f"{['the doubt', 'the move', 'making final'][[bool(code) for code in codes].index(True)]} came last"


def race_for_leg(head, event):
    """A relay loses its last leg, as the exchange that leads to it is recorded."""
    fours = enter(head, event, 1, "Fours")
    call(head, "PATCH", fours, {"legs": 4})
    with ThreadPoolExecutor(2) as pool:
        requests = [("PATCH", fours, {"legs": 3}), ("PUT", f"{fours}/exchanges/3", CLEAN)]
        (corrected, text), (recorded, _) = pool.map(lambda request: call(head, *request, None), requests)

    exchanges = json.loads(call(head, "GET", f"{fours}/exchanges")[1])["items"]
    outcome = (corrected.status, json.loads(text).get("code"), recorded.status, len(exchanges))
    assert outcome in ((200, None, 404, 0), (409, "exchange_recorded", 200, 1)), outcome
    return f"the {'exchange' if exchanges else 'correction'} was saved"


def check():
    head = sign_in()
    call(head, "POST", "/meets", {"name": "Sprints", "tolerance": 3}, 201)
    for i, race in enumerate([race_for_lane, race_on_relay, race_into_final, race_for_leg]):
        events = range(2 * ROUNDS * i, 2 * ROUNDS * (i + 1), 2)
        with ThreadPoolExecutor(LANES) as pool:
            print(race.__name__, dict(Counter(pool.map(lambda event: race(head, event), events))))


run(check)
