#!/usr/bin/env python3
"""Runs the built server on the largest event that it allows, and races changes with final results."""
import csv, io, json, time
from concurrent.futures import ThreadPoolExecutor
from built_server import LANES, LEGS, RELAYS, call, run, sign_in, sql, timed_get


def settle_largest_event(head):
    """All of a meet's relays are in one event, and every exchange was ruled early."""
    call(head, "POST", "/meets", {"name": "Gala", "tolerance": 3}, 201)
    sql(f"""
        insert into relay (meet_id, event, heat, lane, team, legs)
          select 1, 1, heat, 1, repeat('"', 100), {LEGS} from generate_series(1, {RELAYS}) heat;
        analyze relay;
        insert into exchange (relay_id, number, touch, departure, pad_failed, ruling, recorded_by)
          select id, number, 2540, 2500, false, 'early', 'hana'
          from relay, generate_series(1, {LEGS - 1}) number;
        analyze exchange""")
    page = timed_get(head, "/review/meets/1/events/1")
    assert page.count("needs a decision") == RELAYS and page.count("<article>") == 500
    assert json.loads(call(head, "POST", "/meets/1/events/1/final", None, 409)[1])["code"] == "not_settled"

    # Later heats are faster, and each two share a time.
    sql(f"""
        insert into review (exchange_id, number, verdict, reason, referee)
          select id, 1, 'legal', 'Seen on video', 'hana' from exchange;
        insert into finish (relay_id, no_time, recorded_by)
          select id, 'scratched', 'hana' from relay;
        insert into correction (relay_id, number, time, reason, referee)
          select id, 1, 999999999999999 - (heat - 1) / 2, 'It swam', 'hana' from relay;
        analyze review, finish, correction""")
    began = time.monotonic()
    call(head, "POST", "/meets/1/events/1/final")
    print(f"made the largest event final in {time.monotonic() - began:.2f} s")

    rows = csv.DictReader(io.StringIO(timed_get(head, "/meets/1/events/1/results.csv")))
    assert [(int(row["place"]), int(row["heat"]), row["status"]) for row in rows] == [
        (place, RELAYS - place + tied, "final") for place in range(1, RELAYS, 2) for tied in (0, 1)
    ]
    assert timed_get(head, "/review/meets/1/events/1").count("<td>legal") == RELAYS
    assert timed_get(head, "/meets/1/results.csv").count(",legal,") == RELAYS
    call(head, "POST", "/meets/1/events/1/reopen", {"reason": "Protest upheld"})


def correct_largest_event(head):
    """The slowest relay gets the longest name, and leaves for the last event, heat and lane."""
    exchanges = call(head, "GET", "/relays/1/exchanges")[1]
    assert json.loads(call(head, "PATCH", "/relays/1", {"heat": RELAYS}, 409)[1])["code"] == "lane_taken"
    assert json.loads(call(head, "PATCH", "/relays/1", {"legs": LEGS - 1}, 409)[1])["code"] == "exchange_recorded"

    began = time.monotonic()
    call(head, "PATCH", "/relays/1", {"event": 99_999, "heat": 99_999, "lane": 99_999, "team": "水" * 100})
    print(f"corrected an entry of the largest event in {time.monotonic() - began:.3f} s")

    rows = call(head, "GET", "/meets/1/events/99999/results.csv")[1].splitlines()[1:]
    assert rows == [f"1,99999,99999,{'水' * 100},999999999999999,legal,,provisional"]
    assert timed_get(head, "/meets/1/events/1/results.csv").count(",legal,") == RELAYS - 1
    assert call(head, "GET", "/relays/1/exchanges")[1] == exchanges


def report_largest_event(head):
    """Each relay has a pad that's reported failed after its review, one of them by the route."""
    call(head, "PUT", f"/relays/2/exchanges/{LEGS - 1}", {"pad_failed": True}, 202)
    sql("""
        update exchange set pad_reported_by = 'hana', reviews_before_pad_report = 1
          where number = 1;
        analyze exchange""")
    for path, cards in [("/review/meets/1/events/1", 500), ("/review", 50)]:
        page = timed_get(head, path)
        assert page.count("Pad reported failed by hana") == page.count("Found legal by hana") == cards
    assert timed_get(head, "/meets/1/results.csv").count(",pending,") == RELAYS


def race_final_results(head, tablets):
    """Ten events at a time are each made final, just as an exchange is doubted or a relay entered."""
    def race(event):
        tablet, path = tablets[event % LANES], f"/meets/2/events/{event}"
        entry = {"event": event, "heat": 1, "lane": 1, "team": "Seals", "legs": 2}
        relay = json.loads(call(head, "POST", "/meets/2/relays", entry, 201)[1])["id"]
        readings = {"touch": 2500, "departure": 2510}
        exchange = json.loads(call(tablet, "PUT", f"/relays/{relay}/exchanges/1", readings)[1])["id"]
        call(tablet, "PUT", f"/relays/{relay}/finish", {"time": 10290})

        doubt = (tablet, "POST", f"/exchanges/{exchange}/doubt", {"reason": "Splash"})
        change = doubt if event % 2 else (tablet, "POST", "/meets/2/relays", {**entry, "lane": 2})
        with ThreadPoolExecutor(2) as pool:
            replies = pool.map(lambda request: call(*request, None), [change, (head, "POST", f"{path}/final", None)])
            codes = [json.loads(text)["code"] if reply.status >= 300 else None for reply, text in replies]

        export = call(head, "GET", f"{path}/results.csv")[1]
        outcome = (codes, "pending" in export, "final" in export)
        assert outcome in ((["event_final", None], False, True), ([None, "not_settled"], True, False)), outcome
        return "final" in export

    call(head, "POST", "/meets", {"name": "Sprints", "tolerance": 3}, 201)
    with ThreadPoolExecutor(LANES) as pool:
        are_final = list(pool.map(race, range(200)))
    print(f"{sum(are_final)} of {len(are_final)} events were made final before the change")


def check():
    head = sign_in()
    settle_largest_event(head)
    correct_largest_event(head)
    report_largest_event(head)
    race_final_results(head, [sign_in() for _ in range(LANES)])


run(check)
