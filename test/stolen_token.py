#!/usr/bin/env python3
"""Replaces a token while its holder uses it as fast as it can, on many connections."""
import itertools
import json
import sys
import threading
import time
from concurrent.futures import ThreadPoolExecutor

sys.dont_write_bytecode = True
from service import MAX_UPLOAD, Refused, add_gallery, call, running, send

TOUCH = dict(seat=1, at="2025-06-02T10:00:00Z", action="touch")
FULL_UPLOAD = json.dumps({"taps": [dict(TOUCH, number=10_000 + i) for i in range(MAX_UPLOAD)]}).encode()


def saved_taps(table):
    return sum(visit["taps"] for visit in table.visits("2025-06-02"))


def flood(token, prefixes, stop):
    """Puts the next prefix on each upload's numbers. Returns the taps added, and the status that ended it."""
    added = 0
    while not stop.is_set():
        body = FULL_UPLOAD.replace(b'"number": ', b'"number": %d' % next(prefixes))
        try:
            added += json.loads(send("POST", "/taps", body, token))["added"]
        except Refused as refused:
            if refused.status != 503:  # A flood may be told to try again.
                return added, refused.status
    return added, None


def send_single_taps(table, stop):
    for number in itertools.takewhile(lambda _: not stop.is_set(), itertools.count()):
        assert table.post_taps([dict(TOUCH, number=number)])["added"] == 1


def check_a_table(connections, repeats):
    name = f"{connections} connections with {'one upload' if repeats else 'new taps'}"
    north, other = add_gallery(name).add_table(), add_gallery(f"Beside {name}").add_table()
    prefixes, stop = itertools.repeat(1) if repeats else itertools.count(1), threading.Event()
    with ThreadPoolExecutor(connections + 1) as pool:
        try:
            bystander = pool.submit(send_single_taps, other, stop)
            floods = [pool.submit(flood, north.token, prefixes, stop) for _ in range(connections)]
            time.sleep(1)
            began = time.monotonic()
            north.replace_token()
            seconds = time.monotonic() - began
            saved = saved_taps(north)
            added, statuses = zip(*(each.result(timeout=60) for each in floods))
        finally:
            stop.set()

    print(f"{name}: replaced in {seconds:.2f} s, after {saved} taps")
    bystander.result()
    assert seconds < 5 and set(statuses) == {401}, set(statuses)
    assert sum(added) == saved == saved_taps(north) and saved % MAX_UPLOAD == 0
    assert north.post_taps([dict(TOUCH, number=0)])["added"] == 1


def check_an_admin(connections):
    """The thief keeps renewing the token, so each of its requests both holds the token and ends it."""
    account = call("POST", "/accounts", {"name": f"Robbed by {connections}", "role": "admin"})
    path, stop = f"/accounts/{account['id']}/token", threading.Event()
    stolen = [call("POST", path)["token"]]

    def renew():
        try:
            stolen.append(call("POST", path, token=stolen[-1])["token"])
            return 201
        except Refused as refused:
            return refused.status

    def keep_renewing():
        while not stop.is_set():
            assert renew() in (201, 401)

    with ThreadPoolExecutor(connections) as pool:
        try:
            floods = [pool.submit(keep_renewing) for _ in range(connections)]
            time.sleep(1)
            began = time.monotonic()
            token = call("POST", path)["token"]
            assert time.monotonic() - began < 5
        finally:
            stop.set()

    for each in floods:
        each.result()
    assert renew() == 401 and call("GET", "/accounts", token=token)


with running():
    for connections, repeats in itertools.product([16, 32], [False, True]):
        check_a_table(connections, repeats)
    for connections in (1, 16):
        check_an_admin(connections)
