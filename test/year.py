#!/usr/bin/env python3
# Writes a busy year into the built server, with no month closed, which is the most that the summary
# has to add up. It compares the figures with its own, before and after a restart, and then again
# once every stretch has been asked about and written off.
import datetime, tempfile, time

from support.served import server

DAYS = 365


def write_year(client):
    first_day = client.open_book(days_ago=DAYS)
    for day in (first_day + datetime.timedelta(n) for n in range(DAYS)):
        client.enter(day, 7, "count", 150)
        client.enter(day, 12, "takings", 200)
        client.enter(day, 13, "count", 345)  # This is 5 short, until the late receipt explains 3.
        client.enter(day, 16, "banked", 195)
        client.enter(day, 17, "count", 150)
        client.enter(day, 10, {"payout": "milk"}, 3)


def settle_year(client):
    beth, longest = client.call("book/desk")["id"], "é" * 500
    for month in client.call("months/list")["rows"]:
        gaps = client.call("months/statement", month=month["month"])["figures"]["gaps"]
        for gap in gaps:
            client.call("questions/ask", seen=[gap], person_id=beth, text=longest)
        if gaps:  # On the first of a month, it has none yet.
            client.call("settling/write_off", seen=gaps, note=longest)


def check(client, settled_days=0):
    started = time.monotonic()
    summary = client.call("summary/current")
    months = client.call("months/list")["rows"]
    print(f"The summary and the months took {time.monotonic() - started:.3f} s.")
    figures = summary["figures"]
    assert summary["drawer"]["held"] == 15_000
    assert (figures["short"], figures["over"]) == (200 * DAYS, 0)
    assert figures["explained"] == figures["paid_out"] == 300 * DAYS
    assert sum(month["short"] for month in months) == 200 * DAYS
    assert figures["short_split"] == {
        "miscounted": 0, "written_off": 200 * settled_days, "unexplained": 200 * (DAYS - settled_days),
    }
    assert len(client.call("questions/waiting")) == settled_days


with tempfile.TemporaryDirectory() as folder:
    with server(f"{folder}/data") as client:
        write_year(client)
        check(client)
    with server(f"{folder}/data") as client:
        check(client)
        settle_year(client)
        check(client, settled_days=DAYS)
    with server(f"{folder}/data") as client:
        check(client, settled_days=DAYS)
