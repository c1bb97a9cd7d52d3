#!/usr/bin/env python3
# Any of the staff can correct a line as often as they like, and no line is ever erased. So if
# corrections made the book slow to read, one person could stall everyone's screens for good.
import datetime, random, tempfile, time

from support.served import server

STEPS = 1_500

# Reading corrections takes about twice as long as reading other lines. This allows for a busy
# machine, and is still far below what it takes once the work grows with their square.
MOST_TIMES_SLOWER = 30


# Each count needs a minute of its own, so the lines take up four past days, which are in one month.
class Book:
    def __init__(self, client):
        self.client = client
        today = datetime.datetime.now(datetime.timezone.utc).date()
        days_since = 1 if today.day > 4 else today.day
        self.last_day = today - datetime.timedelta(days_since)
        first_day = client.open_book(days_ago=days_since + 3)
        self.start = datetime.datetime.combine(first_day, datetime.time(0, 1))
        self.add(-1)  # The form gives no preview of a line that's before the first count.

    def entry(self, minute, kind, amount):
        when = self.start + datetime.timedelta(minutes=minute)
        return {"kind": kind, "amount": amount, "when": when.isoformat()}

    def add(self, minute, kind="count", amount=1):
        return self.client.call("entries/add", entry=self.entry(minute, kind, amount))

    def correct(self, line, minute, kind="count", amount=1):
        return self.client.call("entries/correct", id=line, entry=self.entry(minute, kind, amount))

    # Every query that adds up lines.
    def queries(self):
        month = {"month": f"{self.start:%Y-%m}"}
        return {
            "summary/current": {}, "months/list": {},
            "ledger/week": {"last_day": str(self.last_day)},
            "outlook/at": {"when": self.start.isoformat()},
            "months/statement": month, "duty/report": month, "spreadsheet/of_month": month,
        }

    def time_to_read(self, query, arguments):
        times = []
        for _ in range(5):
            started = time.monotonic()
            assert self.client.call(query, **arguments), query
            times.append(time.monotonic() - started)
        return min(times)


def nothing_corrected(book):
    for step in range(2 * STEPS):
        book.add(step)


def one_count_moved_through_every_stretch(book):
    for step in range(STEPS):
        book.add(2 * step)
    count = book.add(1)
    for step in range(1, STEPS):
        count = book.correct(count, 2 * (step * 61 % STEPS) + 1)


# Each seed draws its own number of stretches, and of lines that are corrected over and over.
def drawn(seed):
    def write(book):
        draw = random.Random(seed)
        counts, chains = [2, 60, STEPS][seed % 3], [1, 30][seed % 2]
        minutes = draw.sample(range(1, 5_700), counts + chains + 2 * STEPS)
        for _ in range(counts):
            book.add(minutes.pop())
        lines = [book.add(minutes.pop()) for _ in range(chains)]
        for step in range(2 * STEPS - counts):
            which, kind = draw.randrange(chains), draw.choice(["count", "count", "takings"])
            lines[which] = book.correct(lines[which], minutes.pop(), kind, amount=step + 2)

    write.__name__ = f"drawn({seed})"
    return write


def many_counts_leaving_a_much_corrected_stretch(book):
    book.add(0)
    ending = book.add(600)
    for step in range(2 * STEPS // 3):
        ending = book.correct(ending, 600, amount=step + 2)
        book.correct(book.add(300), 300, "takings")


def times_after(write):
    with tempfile.TemporaryDirectory() as folder, server(f"{folder}/data") as client:
        book = Book(client)
        write(book)
        return {query: book.time_to_read(query, it) for query, it in book.queries().items()}


usual = times_after(nothing_corrected)
by_hand = [one_count_moved_through_every_stretch, many_counts_leaving_a_much_corrected_stretch]
too_slow = []
for write in by_hand + [drawn(seed) for seed in range(6)]:
    for query, taken in times_after(write).items():
        if taken > MOST_TIMES_SLOWER * usual[query]:
            too_slow.append(f"{write.__name__}: {query} took {taken:.3f} s, not {usual[query]:.3f} s")

assert not too_slow, "\n".join(too_slow)
