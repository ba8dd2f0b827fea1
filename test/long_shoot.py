#!/usr/bin/env python3
"""Takes the built server through a long series: 500 owners, the largest upload, and a crash."""
import http.cookiejar
import json
import os
import subprocess
import time
import urllib.error
import urllib.request
import uuid
from collections import Counter
from contextlib import contextmanager

OWNERS = 500
LOGIN = {"email": "ana@example.com", "password": "a-long-password"}
PHOTO = b"\x89PNG\r\n\x1a\n".ljust(20_000_000, b"\0")

browser = urllib.request.build_opener(
    urllib.request.ProxyHandler({}), urllib.request.HTTPCookieProcessor(http.cookiejar.CookieJar())
)


def fetch(path, body=None, content_type="application/json"):
    headers = {"Content-Type": content_type, "Idempotency-Key": uuid.uuid4().hex} if body else {}
    request = urllib.request.Request(os.environ["URL"] + path, body, headers)
    with browser.open(request, timeout=60) as reply:
        return reply.read()


def call(export, **arguments):
    return json.loads(fetch("/_calls/" + export, json.dumps(arguments).encode()) or "null")


def wait_until_up():
    for _ in range(300):
        try:
            return fetch("/healthz")
        except OSError:
            time.sleep(0.1)
    raise SystemExit("The server didn't start.")


@contextmanager
def server():
    settings = {"ADMIN_EMAIL": LOGIN["email"], "ADMIN_PASSWORD": LOGIN["password"]}
    process = subprocess.Popen([os.environ["PROGRAM"]], env={**os.environ, **settings})
    try:
        wait_until_up()
        yield
    finally:
        process.kill()
        process.wait()


def follow_owner(number):
    """Stops at a different stage for each of four owners in turn, and returns the owner's id."""
    details = {"name": f"Owner {number}", "property": "House"}
    owner = call("owners/add", details=details, day="2020-02-01")
    call("entries/add_complaint", id=owner, day="2020-02-02", text="Scratched floor")
    if number % 4 >= 1:
        seen = call("owner_file/get", id=owner)["payee"]
        call("decisions/settle", seen=seen, complaint=1, amount=10.25)
    if number % 4 >= 2:
        seen = call("owner_file/get", id=owner)["review"]
        call("decisions/sign_off", seen=seen, day="2020-02-03", release={"signed_by": "Owner"})
    if number % 4 >= 3:
        call("entries/add_visit", id=owner, day="2020-02-04", visit={"purpose": "reshoot"})
    return owner


def transfer(owner, kind, amount):
    """Returns whether it was accepted."""
    seen = call("owner_file/get", id=owner)["ledger"]
    try:
        call("transfers/record", seen=seen, kind=kind, day="2020-02-05", amount=amount, memo="m" * 1000)
    except urllib.error.HTTPError as refusal:
        assert refusal.code == 400, refusal
        return False
    return True


def move_money(owners):
    """Of each four owners, the first is left with the largest deposit and the third is paid in part."""
    for unsettled, finished in zip(owners[0::4], owners[2::4]):
        assert transfer(unsettled, "deposit", 999_999_999) and transfer(finished, "payment", 10)
    for amount in [0, -5, 10.005, 999_999_999.01]:
        assert not transfer(owners[0], "deposit", amount), amount
    assert not transfer(owners[2], "payment", 0.26)


def attach_photo(owner):
    arguments = json.dumps({"id": owner, "number": 0, "upload": 1}).encode()
    part = b'--cut\r\nContent-Disposition: form-data; name=%s\r\n\r\n%s\r\n'
    body = part % (b'"arguments"', arguments) + part % (b'"upload"; filename="floor.png"', PHOTO)
    fetch("/_calls/attachments/add", body + b"--cut--\r\n", "multipart/form-data; boundary=cut")


with server():
    call("account/sign_in", **LOGIN)
    owners = [follow_owner(number) for number in range(OWNERS)]
    move_money(owners)
    attach_photo(owners[0])

with server():
    statuses = Counter(owner["status"] for owner in call("overview/list"))
    assert statuses == {"needs_settlement": 125, "needs_signature": 250, "finished": 125}, statuses
    standings = Counter(release["standing"] for release in call("releases/list"))
    assert standings == {"in_force": 125, "overtaken": 125}, standings
    assert fetch("/complaints.csv").count(b",10.25\r\n") == 375
    owed = [row.split(",")[-2:] for row in fetch("/accounts.csv").decode().splitlines()[1:]]
    assert owed == [["10.25", "0.00"]] * 250 + [["0.25", "0.00"]] * 125 + [["0.00", "999999999.00"]] * 125
    photo = call("owner_file/get", id=owners[0])["lines"][0]["files"][0]
    assert fetch(f"/files/{owners[0]}/{photo['id']}") == PHOTO
