#!/usr/bin/env python3
# Writes a busy year into the built server, with no month closed, which is the most that the summary
# has to add up. It compares the figures with its own, before and after a restart.
import datetime, tempfile, time

from support.served import server

DAYS = 365


def write_year(client):
    first_day = client.open_book(days_ago=DAYS)
    for day in (first_day + datetime.timedelta(n) for n in range(DAYS)):
        client.enter(day, 7, "count", 150)
        client.enter(day, 12, "takings", 200)
        client.enter(day, 13, "count", 345)  # This is 5 short, until the late receipt explains 3.
        client.enter(day, 16, "banked", 195)
        client.enter(day, 17, "count", 150)
        client.enter(day, 10, {"payout": "milk"}, 3)


def check(client):
    started = time.monotonic()
    summary = client.call("summary/current")
    months = client.call("months/list")["rows"]
    print(f"The summary and the months took {time.monotonic() - started:.3f} s.")
    figures = summary["figures"]
    assert summary["drawer"]["held"] == 15_000
    assert (figures["short"], figures["over"]) == (200 * DAYS, 0)
    assert figures["explained"] == figures["paid_out"] == 300 * DAYS
    assert sum(month["short"] for month in months) == 200 * DAYS


with tempfile.TemporaryDirectory() as folder:
    with server(f"{folder}/data") as client:
        write_year(client)
        check(client)
    with server(f"{folder}/data") as client:
        check(client)
