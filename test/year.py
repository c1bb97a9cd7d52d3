#!/usr/bin/env python3
# Writes a busy year into the built server, with no month closed, which is the most that the summary
# has to add up. It compares the figures with its own, before and after a restart, and then again
# once every stretch has been asked about and written off. It reads each month's spreadsheet too.
import collections, csv, datetime, io, tempfile, time

from support.served import server

DAYS = 365
LONGEST = "é" * 500
ENDING = ["Settled", "On duty", "Why settled"]


def write_year(client):
    first_day = client.open_book(days_ago=DAYS)
    for day in (first_day + datetime.timedelta(n) for n in range(DAYS)):
        client.enter(day, 7, "count", 150)
        client.enter(day, 12, "takings", 200)
        client.enter(day, 13, "count", 345)  # This is 5 short, until the late receipt explains 3.
        client.enter(day, 16, "banked", 195)
        client.enter(day, 17, "count", 150)
        client.enter(day, 10, {"payout": "milk"}, 3)


def settle_year(client):
    beth = client.call("book/desk")["id"]
    for month in client.call("months/list")["rows"]:
        gaps = client.call("months/statement", month=month["month"])["figures"]["gaps"]
        for gap in gaps:
            client.call("questions/ask", seen=[gap], person_id=beth, text=LONGEST)
        if gaps:  # On the first of a month, it has none yet.
            client.call("settling/write_off", seen=gaps, note=LONGEST)


def check(client, settled_days=0):
    started = time.monotonic()
    summary = client.call("summary/current")
    months = client.call("months/list")["rows"]
    print(f"The summary and the months took {time.monotonic() - started:.3f} s.")
    figures = summary["figures"]
    assert summary["drawer"]["held"] == 15_000
    assert (figures["short"], figures["over"]) == (200 * DAYS, 0)
    assert figures["explained"] == figures["paid_out"] == 300 * DAYS
    assert sum(month["short"] for month in months) == 200 * DAYS
    assert figures["short_split"] == {
        "miscounted": 0, "written_off": 200 * settled_days, "unexplained": 200 * (DAYS - settled_days),
    }
    assert len(client.call("questions/waiting")) == settled_days

    sheets = [client.call("spreadsheet/of_month", month=month["month"]) for month in months]
    rows = [row for sheet in sheets for row in csv.DictReader(io.StringIO(sheet))]
    assert all(list(row)[-3:] == ENDING for row in rows)
    assert collections.Counter(tuple(row[it] for it in ENDING) for row in rows) == collections.Counter({
        ("", "", ""): 3 * DAYS + 1,  # The first count ends no stretch.
        ("", "Nobody named", ""): 3 * DAYS - 1 - settled_days,
        ("Written off", "Nobody named", LONGEST): settled_days,
    })


with tempfile.TemporaryDirectory() as folder:
    with server(f"{folder}/data") as client:
        write_year(client)
        check(client)
    with server(f"{folder}/data") as client:
        check(client)
        settle_year(client)
        check(client, settled_days=DAYS)
    with server(f"{folder}/data") as client:
        check(client, settled_days=DAYS)
