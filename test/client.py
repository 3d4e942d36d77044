"""What the scripts share: the server's limits, and how to start it and call it."""
import json
import os
import subprocess
import time
import urllib.error
import urllib.request
from concurrent.futures import ThreadPoolExecutor
from decimal import Decimal

LANDLORD = "the-landlord-token-for-this-script"
APARTMENTS, ITEMS = 6, 500
# With a line for every item, this many documents fill a contractor's quota, and an apartment's.
SUBMITTED, APPROVED = 100, 10
NAME, REMARK = "\U0001f3e0" * 96, "\U0001f528" * 500


def call(status, method, path, body=None, token=LANDLORD):
    request = urllib.request.Request(
        os.environ["URL"] + path,
        method=method,
        data=None if body is None else json.dumps(body).encode(),  # An emoji takes 12 bytes.
        headers={"authorization": f"Bearer {token}", "content-type": "application/json"},
    )
    try:
        reply = urllib.request.urlopen(request, timeout=120)
    except urllib.error.HTTPError as refusal:
        reply = refusal
    text = reply.read().decode()
    assert reply.status == status, (method, path, reply.status, text[:300])
    is_json = "json" in reply.headers.get("content-type", "")
    return json.loads(text, parse_float=Decimal) if is_json else text


def read_together(path):
    """A request takes more CPU time when the other cores are busy too."""
    with ThreadPoolExecutor(8) as pool:
        return list(pool.map(lambda _: call(200, "GET", path), range(8)))


def with_server(steps):
    server = subprocess.Popen(
        [os.environ["PROGRAM"]],
        env={**os.environ, "LANDLORD_TOKEN": LANDLORD, "TIME_ZONE": "America/Los_Angeles"},
    )
    try:
        for _ in range(600):
            try:
                call(200, "GET", "/healthz")
                break
            except OSError:
                time.sleep(0.1)
        steps()
    finally:
        server.kill()
        server.wait()


def add_person(role):
    account = call(201, "POST", "/accounts", {"name": NAME, "role": role})["id"]
    return account, call(201, "POST", f"/accounts/{account}/token")["token"]


def approve(status, document, lines):
    approval = {"line_ids": [line["id"] for line in lines]}
    return call(status, "PUT", f"/documents/{document['id']}/approval", approval)
