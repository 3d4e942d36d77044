#!/usr/bin/env python3
"""Runs the built server with each apartment's whole quota of lines on a single item."""
from client import (
    APARTMENTS, APPROVED, ITEMS, NAME, REMARK, add_person, approve, call, read_together,
    with_server)


def fill_with_estimates(number):
    """Returns an ended lease whose apartment has all the estimates that it may, and those."""
    name, remark = "\x01" * 96, "\x01" * 500  # JSON takes six bytes for each of these.
    apartment = call(201, "POST", "/apartments", {"name": f"{name}{number}"})["id"]
    item = call(201, "POST", f"/apartments/{apartment}/items", {
        "room": name, "name": name, "installed_on": "2021-01-01", "useful_life_months": 24})["id"]
    lease = call(201, "POST", "/leases", {
        "apartment_id": apartment, "tenant_id": add_person("tenant")[0], "starts_on": "2021-01-01",
        "moved_out_on": "2022-01-01", "deposit": 1000, "days_to_settle": 21})["id"]
    for stage, condition in [("move_in", "good"), ("move_out", "damaged")]:
        call(201, "POST", f"/leases/{lease}/inspections", {
            "stage": stage, "findings": [{"item_id": item, "condition": condition}]})

    path = f"/contractors/{add_person('contractor')[0]}/documents"
    line = {"item_id": item, "work": "repair", "description": remark, "amount": 1,
            "visited_on": "2022-01-02"}
    estimates = []
    for n in range(APPROVED):
        estimate = call(201, "POST", path, {
            "kind": "estimate", "reference": f"{name}{n}", "total": 647.5, "tax_percent": 29.5,
            "lines": [line] * ITEMS})
        taxes = [str(each["tax"]) for each in estimate["lines"]]
        assert taxes == ["0.30"] * 250 + ["0.29"] * 250  # Half are rounded down, to fit the total.
        approve(204, estimate, estimate["lines"])
        estimates.append(estimate)
    return lease, estimates


def bill_and_correct(lease, estimates):
    """Each of one item's held estimates is compared with the sum of as many bills."""
    contractor, item = estimates[0]["contractor_id"], estimates[0]["lines"][0]["item_id"]
    line = {"item_id": item, "work": "repair", "description": REMARK, "amount": 1,
            "visited_on": "2022-01-02"}
    for n, estimate in enumerate(estimates):
        approve(204, estimate, [])
        bill = call(201, "POST", f"/contractors/{contractor}/documents", {
            "kind": "bill", "reference": f"{NAME}{n}", "total": ITEMS, "lines": [line] * ITEMS})
        approve(204, bill, bill["lines"])

    call(204, "PUT", f"/items/{item}/installations/2021-01-01", {"useful_life_months": 18})
    for letter in read_together(f"/leases/{lease}/final.txt"):
        assert letter.count("$1.00 x 181/546 = $0.33\n") == APPROVED * ITEMS
    assert call(201, "POST", f"/leases/{lease}/final", {})["totals"]["deductions"] == 1650


def check_listed(leases):
    listed, after = [], ""
    while after is not None:
        page = call(200, "GET", f"/deadlines?after={after}")
        listed += [(due["lease_id"], len(due["estimates_needing_bill"])) for due in page["items"]]
        after = page.get("next")
    assert listed == [(lease, APPROVED * ITEMS) for lease in leases]


def check_full_deadlines():
    leases, estimates = zip(*(fill_with_estimates(number) for number in range(APARTMENTS)))
    check_listed(leases)
    for lease in leases:
        call(201, "POST", f"/leases/{lease}/settlement", {"hold": True})
    check_listed(leases)
    bill_and_correct(leases[0], estimates[0])


with_server(check_full_deadlines)
