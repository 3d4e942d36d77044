#!/usr/bin/env python3
"""Runs the built server with the largest requests and quotas that it allows, through a restart."""
import json
import os
import subprocess
import time
import urllib.error
import urllib.request
from concurrent.futures import ThreadPoolExecutor
from decimal import Decimal

LANDLORD = "the-landlord-token-for-this-script"
APARTMENTS, ITEMS = 6, 500
# With a line for every item, this many documents fill a contractor's quota, and an apartment's.
SUBMITTED, APPROVED = 100, 10
NAME, REMARK = "\U0001f3e0" * 96, "\U0001f528" * 500


def call(status, method, path, body=None, token=LANDLORD):
    request = urllib.request.Request(
        os.environ["URL"] + path,
        method=method,
        data=None if body is None else json.dumps(body).encode(),  # An emoji takes 12 bytes.
        headers={"authorization": f"Bearer {token}", "content-type": "application/json"},
    )
    try:
        reply = urllib.request.urlopen(request, timeout=120)
    except urllib.error.HTTPError as refusal:
        reply = refusal
    text = reply.read().decode()
    assert reply.status == status, (method, path, reply.status, text[:300])
    is_json = "json" in reply.headers.get("content-type", "")
    return json.loads(text, parse_float=Decimal) if is_json else text


def read_together(path):
    """A request takes more CPU time when the other cores are busy too."""
    with ThreadPoolExecutor(8) as pool:
        return list(pool.map(lambda _: call(200, "GET", path), range(8)))


def with_server(steps):
    server = subprocess.Popen(
        [os.environ["PROGRAM"]],
        env={**os.environ, "LANDLORD_TOKEN": LANDLORD, "TIME_ZONE": "America/Los_Angeles"},
    )
    try:
        for _ in range(600):
            try:
                call(200, "GET", "/healthz")
                break
            except OSError:
                time.sleep(0.1)
        steps()
    finally:
        server.kill()
        server.wait()


def add_person(role):
    account = call(201, "POST", "/accounts", {"name": NAME, "role": role})["id"]
    return account, call(201, "POST", f"/accounts/{account}/token")["token"]


def fill_apartment(apartment):
    def item(number):
        return {"room": NAME, "name": f"{NAME}{number}", "installed_on": "2021-01-01",
                "useful_life_months": 24}

    assert call(201, "POST", "/apartments", {"name": f"{NAME}{apartment}"})["id"] == apartment
    path = f"/apartments/{apartment}/items"
    items = [call(201, "POST", path, item(n))["id"] for n in range(ITEMS)]
    assert call(409, "POST", path, item(ITEMS))["code"] == "over_quota"
    return items


def fill_lease(apartment, items):
    def inspection(stage, condition):
        findings = [{"item_id": item, "condition": condition, "note": REMARK} for item in items]
        return {"stage": stage, "findings": findings}

    tenant, tenant_token = add_person("tenant")
    lease = call(201, "POST", "/leases", {
        "apartment_id": apartment, "tenant_id": tenant, "starts_on": "2021-01-01",
        "moved_out_on": "2022-01-01", "deposit": 10_000_000, "days_to_settle": 365})["id"]
    path = f"/leases/{lease}/inspections"
    for token, found in [(tenant_token, "worn"), (LANDLORD, "destroyed")]:
        for body in [inspection("move_in", "good"), inspection("move_out", found)] * 2:
            call(201, "POST", path, body, token)
        assert call(409, "POST", path, body, token)["code"] == "over_quota"
    return lease


def add_next_tenant(apartment, items):
    """Every line is compared with the day on which they got its item sound."""
    lease = call(201, "POST", "/leases", {
        "apartment_id": apartment, "tenant_id": add_person("tenant")[0], "starts_on": "2022-01-01",
        "deposit": 1000, "days_to_settle": 21})["id"]
    findings = [{"item_id": item, "condition": "good"} for item in items]
    call(201, "POST", f"/leases/{lease}/inspections", {"stage": "move_in", "findings": findings})


def fill_documents(items, billed_on="2022-01-02"):
    def document(kind, number):
        day = billed_on if kind == "bill" else "2022-01-02"
        lines = [{"item_id": item, "work": "replacement", "description": REMARK, "amount": 16_000,
                  "visited_on": day} for item in items]  # With its tax, each costs $20,000.
        return {"kind": kind, "reference": f"{NAME}{number}", "total": 10_000_000,
                "tax_percent": 25, "lines": lines}

    contractor, token = add_person("contractor")
    path = f"/contractors/{contractor}/documents"
    estimates, bills = (
        [call(201, "POST", path, document(kind, n), token) for n in range(SUBMITTED // 2)]
        for kind in ["estimate", "bill"])
    assert call(409, "POST", path, document("bill", SUBMITTED), token)["code"] == "over_quota"
    return estimates, bills


def approve(status, document, lines):
    approval = {"line_ids": [line["id"] for line in lines]}
    return call(status, "PUT", f"/documents/{document['id']}/approval", approval)


def fill_approvals(documents):
    for document in documents[:APPROVED]:
        approve(204, document, document["lines"])
    extra = documents[APPROVED]
    assert approve(409, extra, extra["lines"][:1])["code"] == "over_quota"


def check_statement(deductions=APPROVED * 5_000_000):  # Every item had half of its life left.
    deposit = 10_000_000
    for statement in read_together("/leases/1/statement"):
        assert statement["totals"] == {
            "deposit": deposit, "deductions": deductions, "refund": max(deposit - deductions, 0),
            "balance_owed": max(deductions - deposit, 0)}
    for letter in read_together("/leases/1/statement.txt"):
        assert f"${deductions:,}.00" in letter and letter.count(", entered ") == ITEMS


def fill_and_settle():
    items = fill_apartment(1)
    fill_lease(1, items)
    add_next_tenant(1, items)
    estimates, bills = fill_documents(items)

    fill_approvals(estimates)
    check_statement(deductions=0)
    for page in read_together("/deadlines"):
        [reminder] = page["items"]
        assert len(reminder["estimates_needing_bill"]) == APPROVED * ITEMS
        assert [end["reason"] for end in reminder["loose_ends"]] == ["unapproved_bill"] * ITEMS
    for estimate in estimates[:APPROVED]:
        approve(204, estimate, [])

    fill_approvals(bills)
    check_statement()
    assert call(409, "POST", "/leases/1/settlement", {})["code"] == "loose_ends"
    call(201, "POST", "/leases/1/settlement", {"waive_loose_ends": True})


def check_final(path):
    for final in read_together(f"{path}/final"):
        assert final["totals"] == {
            "held": 10_000_000, "deductions": 45_000_000, "refund": 0, "balance_owed": 35_000_000}
        assert len(final["estimates_needing_bill"]) == (APPROVED - 1) * ITEMS
    for letter in read_together(f"{path}/final.txt"):
        assert letter.count(" plus $4,000.00 tax at 25% on bill ") == APPROVED * ITEMS
        assert letter.count(", cut to $0.00 by the $90,000.00 limit") == ITEMS


def hold_and_settle():
    """The bills are for earlier work, so the final statement lists them and every estimate."""
    items = fill_apartment(2)
    path = f"/leases/{fill_lease(2, items)}"
    add_next_tenant(2, items)
    estimates, bills = fill_documents(items, billed_on="2022-01-01")

    # With one estimate fewer than there are bills, each item's limit cuts its last bill.
    held = estimates[:APPROVED - 1]
    for estimate in held:
        approve(204, estimate, estimate["lines"])
    settled = call(201, "POST", f"{path}/settlement", {"hold": True, "waive_loose_ends": True})
    assert settled["hold"]["held"] == 10_000_000
    for letter in read_together(f"{path}/statement.txt"):
        assert letter.count("Tenant's share: $10,000.00") == len(held) * ITEMS
    for estimate in held:
        approve(204, estimate, [])

    fill_approvals(bills)
    check_final(path)
    for page in read_together("/deadlines"):
        [reminder] = page["items"]
        assert reminder["stage"] == "final" and len(reminder["loose_ends"]) == ITEMS
    call(201, "POST", f"{path}/final", {"waive_unbilled": True, "waive_loose_ends": True})
    check_final(path)


def fill_with_estimates(number):
    """Returns an ended lease whose apartment has all the estimates that it may."""
    name, remark = "\x01" * 96, "\x01" * 500  # JSON takes six bytes for each of these.
    apartment = call(201, "POST", "/apartments", {"name": f"{name}{number}"})["id"]
    item = call(201, "POST", f"/apartments/{apartment}/items", {
        "room": name, "name": name, "installed_on": "2021-01-01", "useful_life_months": 24})["id"]
    lease = call(201, "POST", "/leases", {
        "apartment_id": apartment, "tenant_id": add_person("tenant")[0], "starts_on": "2021-01-01",
        "moved_out_on": "2022-01-01", "deposit": 1000, "days_to_settle": 21})["id"]
    for stage, condition in [("move_in", "good"), ("move_out", "damaged")]:
        call(201, "POST", f"/leases/{lease}/inspections", {
            "stage": stage, "findings": [{"item_id": item, "condition": condition}]})

    path = f"/contractors/{add_person('contractor')[0]}/documents"
    line = {"item_id": item, "work": "repair", "description": remark, "amount": 1,
            "visited_on": "2022-01-02"}
    for n in range(APPROVED):
        estimate = call(201, "POST", path, {
            "kind": "estimate", "reference": f"{name}{n}", "total": 647.5, "tax_percent": 29.5,
            "lines": [line] * ITEMS})
        taxes = [str(each["tax"]) for each in estimate["lines"]]
        assert taxes == ["0.30"] * 250 + ["0.29"] * 250  # Half are rounded down, to fit the total.
        approve(204, estimate, estimate["lines"])
    return lease


def check_listed(leases):
    listed, after = [], ""
    while after is not None:
        page = call(200, "GET", f"/deadlines?after={after}")
        listed += [(due["lease_id"], len(due["estimates_needing_bill"])) for due in page["items"]]
        after = page.get("next")
    assert listed == [(lease, APPROVED * ITEMS) for lease in leases]


def check_full_deadlines():
    leases = [fill_with_estimates(number) for number in range(APARTMENTS)]
    check_listed(leases)
    for lease in leases:
        call(201, "POST", f"/leases/{lease}/settlement", {"hold": True})
    check_listed(leases)


with_server(fill_and_settle)
with_server(check_statement)
with_server(hold_and_settle)
with_server(check_full_deadlines)
