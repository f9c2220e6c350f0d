#!/usr/bin/env python3
"""Races corrected entries and final results on the built server, in ten events at a time."""
from collections import Counter
from concurrent.futures import ThreadPoolExecutor
from built_server import LANES, at_once, call, call_json, enter, entering, run, sign_in

ROUNDS = 100
CLEAN = {"touch": 2500, "departure": 2510}


def swim(tablet, relay):
    """Returns the exchange's path."""
    call(tablet, "PUT", f"{relay}/finish", {"time": 10290})
    return f"/exchanges/{call_json(tablet, 'PUT', f'{relay}/exchanges/1', CLEAN)['id']}"


def rows(head, event):
    return call(head, "GET", f"/meets/1/events/{event}/results.csv")[1].splitlines()[1:]


def making_final(head, event):
    return head, "POST", f"/meets/1/events/{event}/final", None


def race_for_lane(head, tablet, event):
    """Two relays are moved to one lane, as a third is entered there."""
    moves = [(head, "PATCH", enter(head, event, lane, team), {"lane": 3}) for lane, team in [(1, "Bass"), (2, "Cod")]]
    answers = at_once(*moves, entering(tablet, event, 3, "Eels"))
    taken = "lane_taken"
    winners = {(200, taken, taken): "Bass", (taken, 200, taken): "Cod", (taken, taken, 201): "Eels"}
    assert tuple(answers) in winners, answers

    winner = winners[tuple(answers)]
    lanes = {"Bass": 1, "Cod": 2, winner: 3}
    assert rows(head, event) == sorted(f",1,{lane},{team},,pending,,provisional" for team, lane in lanes.items())
    return f"{winner} got the lane"


def race_on_relay(head, tablet, event):
    """Three of a relay's fields are corrected, as its exchange and its finish are recorded."""
    bass = enter(head, event, 1, "Bass")
    corrections = [(head, "PATCH", bass, fields) for fields in [{"heat": 2}, {"lane": 3}, {"team": "Sea Bass"}]]
    recordings = [(tablet, "PUT", f"{bass}/exchanges/1", CLEAN), (tablet, "PUT", f"{bass}/finish", {"time": 10290})]
    answers = at_once(*corrections, *recordings)
    assert answers == [200] * 5, answers
    assert rows(head, event) == ["1,2,3,Sea Bass,10290,legal,,provisional"]
    return "all were saved"


def race_for_leg(head, tablet, event):
    """A relay loses its last leg, as the exchange that leads to it is recorded."""
    fours = enter(head, event, 1, "Fours")
    call(head, "PATCH", fours, {"legs": 4})
    answers = at_once((head, "PATCH", fours, {"legs": 3}), (tablet, "PUT", f"{fours}/exchanges/3", CLEAN))

    exchanges = call_json(head, "GET", f"{fours}/exchanges")["items"]
    outcome = (answers, len(exchanges))
    assert outcome in (([200, 404], 0), (["exchange_recorded", 200], 1)), outcome
    return f"the {'exchange' if exchanges else 'correction'} was saved"


def race_with_final(head, event, change, accepted):
    """The event is made final just as a change would leave it pending, so one of them is refused."""
    answers = at_once(change, making_final(head, event))

    export = "".join(rows(head, event))
    outcome = (answers, "pending" in export, "final" in export)
    assert outcome in ((["event_final", 200], False, True), ([accepted, "not_settled"], True, False)), outcome
    return f"{'making final' if 'final' in export else 'the change'} came first"


def race_doubt_with_final(head, tablet, event):
    exchange = swim(tablet, enter(head, event, 1, "Seals"))
    return race_with_final(head, event, (tablet, "POST", f"{exchange}/doubt", {"reason": "Splash"}), 200)


def race_entry_with_final(head, tablet, event):
    swim(tablet, enter(head, event, 1, "Seals"))
    return race_with_final(head, event, entering(tablet, event, 2, "Cod"), 201)


def race_into_final(head, tablet, event):
    """A relay is doubted and moved to an event, as that's made final. The last is refused."""
    swim(tablet, enter(head, event, 1, "Seals"))
    cod = enter(head, event + 1, 2, "Cod")
    doubt = (tablet, "POST", f"{swim(tablet, cod)}/doubt", {"reason": "Splash"})
    answers = at_once(doubt, (head, "PATCH", cod, {"event": event}), making_final(head, event))

    outcome = (answers, rows(head, event))
    assert outcome in (
        (["event_final", 200, 200], ["1,1,1,Seals,10290,legal,,final", "1,1,2,Cod,10290,legal,,final"]),
        ([200, "event_final", 200], ["1,1,1,Seals,10290,legal,,final"]),
        ([200, 200, "not_settled"], [",1,1,Seals,10290,legal,,provisional", ",1,2,Cod,,pending,,provisional"]),
    ), outcome
    return f"{['the doubt', 'the move', 'making final'][[answer == 200 for answer in answers].index(False)]} came last"


RACES = [race_for_lane, race_on_relay, race_for_leg, race_doubt_with_final, race_entry_with_final, race_into_final]


def check():
    head, tablets = sign_in(), [sign_in() for _ in range(LANES)]
    call(head, "POST", "/meets", {"name": "Sprints", "tolerance": 3}, 201)
    for i, race in enumerate(RACES):
        # Each round has two events to itself.
        def play(turn):
            return race(head, tablets[turn % LANES], 2 * (ROUNDS * i + turn))

        with ThreadPoolExecutor(LANES) as pool:
            print(race.__name__, dict(Counter(pool.map(play, range(ROUNDS)))))


run(check)
