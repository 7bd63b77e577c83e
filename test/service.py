"""Starts the built program and calls it, for the scripts beside this file."""
import contextlib
import json
import os
import subprocess
import time
import urllib.error
import urllib.request

ADMIN_TOKEN = "the-admin-token-for-scripts"


class Refused(AssertionError):
    def __init__(self, request, status, body):
        super().__init__(f"{request}: {status} {body}")
        self.status = status


def send(method, path, body=None, token=ADMIN_TOKEN):
    """Takes and returns bytes."""
    request = urllib.request.Request(
        os.environ["URL"] + path,
        data=body,
        method=method,
        headers={"Authorization": f"Bearer {token}", "Content-Type": "application/json"},
    )
    try:
        with urllib.request.urlopen(request, timeout=300) as reply:
            return reply.read()
    except urllib.error.HTTPError as error:
        raise Refused(f"{method} {path}", error.code, error.read()) from None


def call(method, path, body=None, token=ADMIN_TOKEN):
    return json.loads(send(method, path, None if body is None else json.dumps(body).encode(), token) or "null")


def add_table(gallery_id, name, seats):
    """Returns the new table's id and its token."""
    table_id = call("POST", f"/galleries/{gallery_id}/tables", {"name": name, "seats": seats})["id"]
    return table_id, call("POST", f"/tables/{table_id}/token")["token"]


def show(table_id, starts_at, story_by_position):
    tiles = [{"position": position, "story_id": story} for position, story in story_by_position.items()]
    call("PUT", f"/tables/{table_id}/layouts/{starts_at.isoformat()}", {"tiles": tiles})


def put_hours(gallery_id, starts_on, periods):
    """Each period has its `on`, `opens` and `closes`."""
    sent = [dict(on=on, opens=opens, closes=closes) for on, opens, closes in periods]
    call("PUT", f"/galleries/{gallery_id}/hours/{starts_on}", {"periods": sent})


def exclude(gallery_id, start, end, table_id=None, seat=None):
    sent = {"from": start.isoformat(), "until": end.isoformat(), "reason": "🐋" * 200, "table_id": table_id, "seat": seat}
    call("POST", f"/galleries/{gallery_id}/exclusions", sent)


def psql(statements):
    subprocess.run(["psql", os.environ["DATABASE_URL"], "-qc", statements], check=True)


@contextlib.contextmanager
def running():
    with open("server.log", "w") as log:
        environment = {**os.environ, "ADMIN_TOKEN": ADMIN_TOKEN}
        server = subprocess.Popen([os.environ["PROGRAM"]], env=environment, stderr=log, stdout=log)
    try:
        deadline = time.monotonic() + 60
        while True:
            try:
                urllib.request.urlopen(os.environ["URL"] + "/healthz").close()
                break
            except OSError:
                assert server.poll() is None and time.monotonic() < deadline, "it didn't start"
                time.sleep(0.1)
        yield server
    except BaseException:
        with open("server.log") as log:
            print("".join(log.readlines()[-10:]))
        raise
    finally:
        server.terminate()
        server.wait()
