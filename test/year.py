#!/usr/bin/env python3
# Writes a busy year into the built server, with no month closed, which is the most that the summary
# has to add up. It compares the figures with its own, before and after a restart.
import contextlib, datetime, http.client, json, os, subprocess, tempfile, time, uuid

DAYS = 365


@contextlib.contextmanager
def server(folder):
    settings = {"DATA": folder, "ADMIN_EMAIL": "beth@example.com",
                "ADMIN_PASSWORD": "a-long-password"}
    process = subprocess.Popen([os.environ["PROGRAM"]], env=os.environ | settings,
                               stderr=subprocess.DEVNULL)
    try:
        yield Client(int(os.environ["PORT"]))
    finally:
        process.terminate()
        process.wait()


class Client:
    def __init__(self, port):
        self.connection = http.client.HTTPConnection("127.0.0.1", port, timeout=30)
        self.headers = {"content-type": "application/json", "origin": f"http://127.0.0.1:{port}"}
        for _ in range(300):
            with contextlib.suppress(ConnectionRefusedError):
                self.connection.connect()
                break
            time.sleep(0.1)
        self.call("account/sign_in", email="beth@example.com", password="a-long-password")

    def call(self, export, **arguments):
        headers = self.headers | {"idempotency-key": str(uuid.uuid4())}
        self.connection.request("POST", f"/_calls/{export}", json.dumps(arguments), headers)
        reply = self.connection.getresponse()
        body = reply.read()
        assert reply.status == 200, (export, reply.status, body)
        if cookie := reply.getheader("set-cookie"):
            self.headers["cookie"] = cookie.split(";")[0]
        return json.loads(body)

    def enter(self, day, hour, kind, amount):
        when = f"{day}T{hour:02}:00:00"
        self.call("entries/add", entry={"kind": kind, "amount": amount, "when": when})


def write_year(client):
    first_day = datetime.datetime.now(datetime.timezone.utc).date() - datetime.timedelta(DAYS)
    cover = {"cafe": "The Wren", "currency": "pound", "zone": "UTC", "first_day": str(first_day)}
    client.call("book/open", name="Beth", cover=cover)
    for day in (first_day + datetime.timedelta(n) for n in range(DAYS)):
        client.enter(day, 7, "count", 150)
        client.enter(day, 12, "takings", 200)
        client.enter(day, 13, "count", 345)  # This is 5 short, until the late receipt explains 3.
        client.enter(day, 16, "banked", 195)
        client.enter(day, 17, "count", 150)
        client.enter(day, 10, {"payout": "milk"}, 3)


def check(client):
    started = time.monotonic()
    summary = client.call("summary/current")
    months = client.call("months/list")["rows"]
    print(f"The summary and the months took {time.monotonic() - started:.3f} s.")
    figures = summary["figures"]
    assert summary["drawer"]["held"] == 15_000
    assert (figures["short"], figures["over"]) == (200 * DAYS, 0)
    assert figures["explained"] == figures["paid_out"] == 300 * DAYS
    assert sum(month["short"] for month in months) == 200 * DAYS


with tempfile.TemporaryDirectory() as folder:
    with server(f"{folder}/data") as client:
        write_year(client)
        check(client)
    with server(f"{folder}/data") as client:
        check(client)
