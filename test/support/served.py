# Starts the built server, and calls it as the bookkeeper.
import contextlib, datetime, http.client, json, os, subprocess, time, uuid


@contextlib.contextmanager
def server(folder):
    settings = {"DATA": folder, "ADMIN_EMAIL": "beth@example.com",
                "ADMIN_PASSWORD": "a-long-password"}
    process = subprocess.Popen([os.environ["PROGRAM"]], env=os.environ | settings,
                               stderr=subprocess.DEVNULL)
    try:
        yield Client(int(os.environ["PORT"]))
    finally:
        process.terminate()
        process.wait()


class Client:
    def __init__(self, port):
        self.connection = http.client.HTTPConnection("127.0.0.1", port, timeout=30)
        self.headers = {"content-type": "application/json", "origin": f"http://127.0.0.1:{port}"}
        for _ in range(300):
            with contextlib.suppress(ConnectionRefusedError):
                self.connection.connect()
                break
            time.sleep(0.1)
        self.call("account/sign_in", email="beth@example.com", password="a-long-password")

    def call(self, export, **arguments):
        headers = self.headers | {"idempotency-key": str(uuid.uuid4())}
        self.connection.request("POST", f"/_calls/{export}", json.dumps(arguments), headers)
        reply = self.connection.getresponse()
        body = reply.read()
        assert reply.status == 200, (export, reply.status, body)
        if cookie := reply.getheader("set-cookie"):
            self.headers["cookie"] = cookie.split(";")[0]
        return json.loads(body)

    def open_book(self, days_ago):
        first_day = datetime.datetime.now(datetime.timezone.utc).date() - datetime.timedelta(days_ago)
        cover = {"cafe": "The Wren", "currency": "pound", "zone": "UTC", "first_day": str(first_day)}
        self.call("book/open", name="Beth", cover=cover)
        return first_day

    def enter(self, day, hour, kind, amount):
        when = f"{day}T{hour:02}:00:00"
        self.call("entries/add", entry={"kind": kind, "amount": amount, "when": when})
