#!/usr/bin/env python3
"""Runs the built server on the largest meet that it allows, with a full heat recording at once."""
import csv, io, json
from concurrent.futures import ThreadPoolExecutor
from built_server import LANES, LEGS, PASSWORD, RELAYS
from built_server import at_once, call, call_json, enter, entering, refusal, run, sign_in, sql, timed_get


def swim_first_heat(head, tablets):
    """Each lane leaves as many hundredths early as its number. Returns the relays' paths."""
    def swim(lane):
        relay = enter(head, 0, lane, "Otters", heat=0, legs=LEGS)
        for number in range(1, LEGS):
            readings = {"touch": 2500 * number, "departure": 2500 * number - lane}
            call(tablets[lane], "PUT", f"{relay}/exchanges/{number}", readings)
        return relay

    with ThreadPoolExecutor(LANES) as pool:
        return list(pool.map(swim, range(LANES)))


def fill_meet():
    """Every pad of the other relays failed, and all but the last relay's have been reviewed."""
    sql(f"""
        insert into relay (meet_id, event, heat, lane, team, legs)
          select 1, event, 1, 1, repeat('水', 100), {LEGS}
          from generate_series(1, {RELAYS - LANES}) event;
        analyze relay;
        insert into exchange (relay_id, number, pad_failed, ruling, recorded_by)
          select id, number, true, 'referred', 'hana'
          from relay, generate_series(1, {LEGS - 1}) number where event > 0;
        insert into review (exchange_id, number, verdict, reason, referee)
          select exchange.id, 1, 'legal', 'Seen on video', 'hana'
          from exchange join relay on relay.id = relay_id
          where event between 1 and {RELAYS - LANES - 1};
        analyze exchange, review""")


def race_late_reports(head, tablets, relays):
    """Each of the first heat's pads is reported failed, just as a referee finds its exchange early."""
    def race(tablet, exchange):
        report = {"departure": exchange["readings"]["departure"], "pad_failed": True}
        answers = at_once(
            (tablet, "PUT", f"/relays/{exchange['relay_id']}/exchanges/{exchange['number']}", report),
            (head, "POST", f"/exchanges/{exchange['id']}/reviews", {"verdict": "early", "reason": "Seen"}),
        )

        stored = call_json(head, "GET", f"/exchanges/{exchange['id']}")
        outcome = (answers, "doubt" in stored, len(stored["reviews"]), stored["standing"])
        assert outcome in (([202, "doubt_not_seen"], True, 0, "waiting"), ([202, 201], False, 1, "waiting")), outcome
        return "doubt" in stored

    came_first = [
        race(tablet, exchange)
        for relay, tablet in zip(relays, tablets)
        for exchange in call_json(head, "GET", f"{relay}/exchanges")["items"]
    ]
    assert len(came_first) == LANES * (LEGS - 1)
    print(f"{sum(came_first)} of {len(came_first)} late pad reports came before the review")


def check():
    head, tablets = sign_in(), [sign_in() for _ in range(LANES)]
    call(head, "POST", "/meets", {"name": "Winter Open", "tolerance": 3}, 201)
    relays = swim_first_heat(head, tablets)
    fill_meet()

    assert refusal(*entering(head, 0, 0, "One too many")) == "meet_full"

    rows = csv.DictReader(io.StringIO(timed_get(head, "/meets/1/results.csv")))
    first_heat = ["legal"] * 4 + ["disqualified"] * 6
    assert [row["result"] for row in rows] == first_heat + ["legal"] * (RELAYS - LANES - 1) + ["pending"]
    assert timed_get(head, "/review").count("<article>") == LEGS - 1
    assert len(json.loads(timed_get(head, "/waiting"))["items"]) == LEGS - 1
    assert len(json.loads(timed_get(head, "/meets/1/relays"))["items"]) == 200
    assert timed_get(head, "/review/meets/1").count("<li>") == RELAYS - LANES + 1
    assert timed_get(head, "/review/meets/1/events/0").count("<article>") == 6 * (LEGS - 1)
    race_late_reports(head, tablets, relays)

    call(head, "POST", "/session/end-others", {"password": PASSWORD}, 204)
    call(head, "GET", "/session")
    for tablet in tablets:
        call(tablet, "GET", "/session", expected=401)


run(check)
