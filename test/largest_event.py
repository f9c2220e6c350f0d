#!/usr/bin/env python3
"""Runs the built server on the largest event that it allows."""
import csv, io, time
from built_server import LEGS, RELAYS, call, refusal, run, sign_in, sql, timed_get


def settle_largest_event(head):
    """All of a meet's relays are in one event, and every exchange was ruled early."""
    call(head, "POST", "/meets", {"name": "Gala", "tolerance": 3}, 201)
    sql(f"""
        insert into relay (meet_id, event, heat, lane, team, legs)
          select 1, 1, heat, 1, repeat('"', 100), {LEGS} from generate_series(1, {RELAYS}) heat;
        analyze relay;
        insert into exchange (relay_id, number, touch, departure, pad_failed, ruling, recorded_by)
          select id, number, 2540, 2500, false, 'early', 'hana'
          from relay, generate_series(1, {LEGS - 1}) number;
        analyze exchange""")
    page = timed_get(head, "/review/meets/1/events/1")
    assert page.count("needs a decision") == RELAYS and page.count("<article>") == 500
    assert refusal(head, "POST", "/meets/1/events/1/final") == "not_settled"

    # Later heats are faster, and each two share a time.
    sql(f"""
        insert into review (exchange_id, number, verdict, reason, referee)
          select id, 1, 'legal', 'Seen on video', 'hana' from exchange;
        insert into finish (relay_id, no_time, recorded_by)
          select id, 'scratched', 'hana' from relay;
        insert into correction (relay_id, number, time, reason, referee)
          select id, 1, 999999999999999 - (heat - 1) / 2, 'It swam', 'hana' from relay;
        analyze review, finish, correction""")
    began = time.monotonic()
    call(head, "POST", "/meets/1/events/1/final")
    print(f"made the largest event final in {time.monotonic() - began:.2f} s")

    rows = csv.DictReader(io.StringIO(timed_get(head, "/meets/1/events/1/results.csv")))
    assert [(int(row["place"]), int(row["heat"]), row["status"]) for row in rows] == [
        (place, RELAYS - place + tied, "final") for place in range(1, RELAYS, 2) for tied in (0, 1)
    ]
    assert timed_get(head, "/review/meets/1/events/1").count("<td>legal") == RELAYS
    assert timed_get(head, "/meets/1/results.csv").count(",legal,") == RELAYS
    call(head, "POST", "/meets/1/events/1/reopen", {"reason": "Protest upheld"})


def correct_largest_event(head):
    """The slowest relay gets the longest name, and leaves for the last event, heat and lane."""
    exchanges = call(head, "GET", "/relays/1/exchanges")[1]
    assert refusal(head, "PATCH", "/relays/1", {"heat": RELAYS}) == "lane_taken"
    assert refusal(head, "PATCH", "/relays/1", {"legs": LEGS - 1}) == "exchange_recorded"

    began = time.monotonic()
    call(head, "PATCH", "/relays/1", {"event": 99_999, "heat": 99_999, "lane": 99_999, "team": "水" * 100})
    print(f"corrected an entry of the largest event in {time.monotonic() - began:.3f} s")

    rows = call(head, "GET", "/meets/1/events/99999/results.csv")[1].splitlines()[1:]
    assert rows == [f"1,99999,99999,{'水' * 100},999999999999999,legal,,provisional"]
    assert timed_get(head, "/meets/1/events/1/results.csv").count(",legal,") == RELAYS - 1
    assert call(head, "GET", "/relays/1/exchanges")[1] == exchanges


def report_largest_event(head):
    """Each relay has a pad that's reported failed after its review, one of them by the route."""
    call(head, "PUT", f"/relays/2/exchanges/{LEGS - 1}", {"pad_failed": True}, 202)
    sql("""
        update exchange set pad_reported_by = 'hana', reviews_before_pad_report = 1
          where number = 1;
        analyze exchange""")
    for path, cards in [("/review/meets/1/events/1", 500), ("/review", 50)]:
        page = timed_get(head, path)
        assert page.count("Pad reported failed by hana") == page.count("Found legal by hana") == cards
    assert timed_get(head, "/meets/1/results.csv").count(",pending,") == RELAYS


def check():
    head = sign_in()
    settle_largest_event(head)
    correct_largest_event(head)
    report_largest_event(head)


run(check)
