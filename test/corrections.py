#!/usr/bin/env python3
# Any of the staff can correct a line as often as they like, and no line is ever erased. So if
# corrections made the book slow to read, one person could stall everyone's screens for good.
import datetime, tempfile, time

from support.served import server

STEPS = 3_000

# Reading corrections takes about twice as long as reading other lines. This allows for a busy
# machine, and is still far below what it takes once the work grows with their square.
MOST_TIMES_SLOWER = 30


class Book:
    def __init__(self, client):
        self.client = client
        self.start = datetime.datetime.combine(client.open_book(days_ago=2), datetime.time())

    def entry(self, second, kind, amount):
        when = self.start + datetime.timedelta(seconds=second)
        return {"kind": kind, "amount": amount, "when": when.isoformat()}

    def add(self, second, kind="count", amount=1):
        return self.client.call("entries/add", entry=self.entry(second, kind, amount))

    def correct(self, line, second, kind="count", amount=1):
        return self.client.call("entries/correct", id=line, entry=self.entry(second, kind, amount))

    def time_to_read(self, query, arguments):
        times = []
        for _ in range(5):
            started = time.monotonic()
            self.client.call(query, **arguments)
            times.append(time.monotonic() - started)
        return min(times)


def nothing_corrected(book):
    for step in range(2 * STEPS):
        book.add(step)


def one_count_moved_through_every_stretch(book):
    for step in range(STEPS):
        book.add(2 * step)
    count = book.add(1)
    for step in range(1, STEPS):
        # It goes to and fro, since a correction to the same minute keeps its time.
        count = book.correct(count, 2 * (step * 61 % STEPS) + 1)


def times_after(write):
    with tempfile.TemporaryDirectory() as folder, server(f"{folder}/data") as client:
        book = Book(client)
        write(book)
        return {"summary/current": book.time_to_read("summary/current", {})}


usual = times_after(nothing_corrected)
for write in [one_count_moved_through_every_stretch]:
    for query, taken in times_after(write).items():
        report = f"{write.__name__}: {query} took {taken:.3f} s, against {usual[query]:.3f} s."
        print(report)
        assert taken < MOST_TIMES_SLOWER * usual[query], report
