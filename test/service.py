"""Starts the built program and calls it, for the scripts in test/ and slow/."""
import contextlib
import itertools
import json
import os
import subprocess
import time
import urllib.error
import urllib.request
from collections import deque
from concurrent.futures import ThreadPoolExecutor

ADMIN_TOKEN = "the-admin-token-for-scripts"
MAX_UPLOAD = 2000


class Refused(AssertionError):
    def __init__(self, request, status, body):
        super().__init__(f"{request}: {status} {body}")
        self.status = status


def send(method, path, body=None, token=ADMIN_TOKEN):
    """Takes and returns bytes."""
    request = urllib.request.Request(
        os.environ["URL"] + path,
        data=body,
        method=method,
        headers={"Authorization": f"Bearer {token}", "Content-Type": "application/json"},
    )
    try:
        with urllib.request.urlopen(request, timeout=300) as reply:
            return reply.read()
    except urllib.error.HTTPError as error:
        raise Refused(f"{method} {path}", error.code, error.read()) from None


def call(method, path, body=None, token=ADMIN_TOKEN):
    return json.loads(send(method, path, None if body is None else json.dumps(body).encode(), token) or "null")


def add_story(title, length_seconds):
    call("POST", "/stories", {"title": title, "length_seconds": length_seconds})


def add_gallery(name, time_zone="UTC", **settings):
    return Gallery(call("POST", "/galleries", dict(settings, name=name, time_zone=time_zone))["id"])


class Gallery:
    def __init__(self, gallery_id):
        self.id, self.path = gallery_id, f"/galleries/{gallery_id}"

    def add_table(self, name="North", seats=2):
        return Table(self, call("POST", f"{self.path}/tables", {"name": name, "seats": seats})["id"])

    def put_hours(self, starts_on, periods):
        """Each period has its `on`, `opens` and `closes`."""
        sent = [dict(on=on, opens=opens, closes=closes) for on, opens, closes in periods]
        call("PUT", f"{self.path}/hours/{starts_on}", {"periods": sent})

    def exclude(self, start, end, table_id=None, seat=None):
        times = {"from": start.isoformat(), "until": end.isoformat()}
        call("POST", f"{self.path}/exclusions", dict(times, reason="🐋" * 200, table_id=table_id, seat=seat))

    def report_path(self, first, last="", day_kind=""):
        return f"{self.path}/report?from={first}&to={last}&day_kind={day_kind}"

    def report(self, first, last="", day_kind=""):
        return call("GET", self.report_path(first, last, day_kind))


def event(seat, at, action, **fields):
    """Returns a tap or a reset that has no number yet."""
    return dict(fields, seat=seat, at=at.isoformat(), action=action)


class Table:
    def __init__(self, gallery, table_id):
        self.gallery, self.id = gallery, table_id
        self.numbers = itertools.count()
        self.replace_token()

    def replace_token(self):
        self.token = call("POST", f"/tables/{self.id}/token")["token"]

    def show(self, starts_at, story_by_position):
        tiles = [{"position": position, "story_id": story} for position, story in story_by_position.items()]
        call("PUT", f"/tables/{self.id}/layouts/{starts_at.isoformat()}", {"tiles": tiles})

    def post_taps(self, taps):
        """Sends one request as it's given, and returns the receipt."""
        return call("POST", "/taps", {"taps": taps}, self.token)

    def upload(self, events):
        """Gives any number of events the table's next numbers, in order, and checks that all are added."""
        def add(batch):
            assert self.post_taps(batch) == {"added": len(batch), "repeated": 0}

        # There may be millions, so only a few requests' worth are made ahead of time.
        numbered = (dict(each, number=next(self.numbers)) for each in events)
        sending = deque()
        with ThreadPoolExecutor(4) as pool:
            while batch := list(itertools.islice(numbered, MAX_UPLOAD)):
                sending.append(pool.submit(add, batch))
                if len(sending) > 4:
                    sending.popleft().result()
        for request in sending:
            request.result()

    def visits_path(self, day):
        return f"/tables/{self.id}/visits?day={day}"

    def visits(self, day):
        return call("GET", self.visits_path(day))["visits"]


def psql(statements):
    subprocess.run(["psql", os.environ["DATABASE_URL"], "-qc", statements], check=True)


@contextlib.contextmanager
def running():
    with open("server.log", "w") as log:
        environment = {**os.environ, "ADMIN_TOKEN": ADMIN_TOKEN}
        server = subprocess.Popen([os.environ["PROGRAM"]], env=environment, stderr=log, stdout=log)
    try:
        deadline = time.monotonic() + 60
        while True:
            try:
                urllib.request.urlopen(os.environ["URL"] + "/healthz").close()
                break
            except OSError:
                assert server.poll() is None and time.monotonic() < deadline, "it didn't start"
                time.sleep(0.1)
        yield server
    except BaseException:
        with open("server.log") as log:
            print("".join(log.readlines()[-10:]))
        raise
    finally:
        server.terminate()
        server.wait()
