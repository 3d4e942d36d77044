#!/usr/bin/env python3
"""Runs the built server with the largest requests and quotas that it allows, through a restart."""
from client import (
    APPROVED, ITEMS, LANDLORD, NAME, REMARK, SUBMITTED, add_person, approve, call, read_together,
    with_server)


def fill_apartment(apartment):
    def item(number):
        return {"room": NAME, "name": f"{NAME}{number}", "installed_on": "2021-01-01",
                "useful_life_months": 24}

    assert call(201, "POST", "/apartments", {"name": f"{NAME}{apartment}"})["id"] == apartment
    path = f"/apartments/{apartment}/items"
    items = [call(201, "POST", path, item(n))["id"] for n in range(ITEMS)]
    assert call(409, "POST", path, item(ITEMS))["code"] == "over_quota"
    return items


def fill_lease(apartment, items):
    def inspection(stage, condition):
        findings = [{"item_id": item, "condition": condition, "note": REMARK} for item in items]
        return {"stage": stage, "findings": findings}

    tenant, tenant_token = add_person("tenant")
    lease = call(201, "POST", "/leases", {
        "apartment_id": apartment, "tenant_id": tenant, "starts_on": "2021-01-01",
        "moved_out_on": "2022-01-01", "deposit": 10_000_000, "days_to_settle": 365})["id"]
    path = f"/leases/{lease}/inspections"
    for token, found in [(tenant_token, "worn"), (LANDLORD, "destroyed")]:
        for body in [inspection("move_in", "good"), inspection("move_out", found)] * 2:
            call(201, "POST", path, body, token)
        assert call(409, "POST", path, body, token)["code"] == "over_quota"
    return lease


def add_next_tenant(apartment, items):
    """Every line is compared with the day on which they got its item sound."""
    lease = call(201, "POST", "/leases", {
        "apartment_id": apartment, "tenant_id": add_person("tenant")[0], "starts_on": "2022-01-01",
        "deposit": 1000, "days_to_settle": 21})["id"]
    findings = [{"item_id": item, "condition": "good"} for item in items]
    call(201, "POST", f"/leases/{lease}/inspections", {"stage": "move_in", "findings": findings})


def fill_documents(items, billed_on="2022-01-02"):
    def document(kind, number):
        day = billed_on if kind == "bill" else "2022-01-02"
        lines = [{"item_id": item, "work": "replacement", "description": REMARK, "amount": 16_000,
                  "visited_on": day} for item in items]  # With its tax, each costs $20,000.
        return {"kind": kind, "reference": f"{NAME}{number}", "total": 10_000_000,
                "tax_percent": 25, "lines": lines}

    contractor, token = add_person("contractor")
    path = f"/contractors/{contractor}/documents"
    estimates, bills = (
        [call(201, "POST", path, document(kind, n), token) for n in range(SUBMITTED // 2)]
        for kind in ["estimate", "bill"])
    assert call(409, "POST", path, document("bill", SUBMITTED), token)["code"] == "over_quota"
    return estimates, bills


def fill_approvals(documents):
    for document in documents[:APPROVED]:
        approve(204, document, document["lines"])
    extra = documents[APPROVED]
    assert approve(409, extra, extra["lines"][:1])["code"] == "over_quota"


def check_statement(deductions=APPROVED * 5_000_000):  # Every item had half of its life left.
    deposit = 10_000_000
    for statement in read_together("/leases/1/statement"):
        assert statement["totals"] == {
            "deposit": deposit, "deductions": deductions, "refund": max(deposit - deductions, 0),
            "balance_owed": max(deductions - deposit, 0)}
    for letter in read_together("/leases/1/statement.txt"):
        assert f"${deductions:,}.00" in letter and letter.count(", entered ") == ITEMS


def fill_and_settle():
    items = fill_apartment(1)
    fill_lease(1, items)
    add_next_tenant(1, items)
    estimates, bills = fill_documents(items)

    fill_approvals(estimates)
    check_statement(deductions=0)
    for page in read_together("/deadlines"):
        [reminder] = page["items"]
        assert len(reminder["estimates_needing_bill"]) == APPROVED * ITEMS
        assert [end["reason"] for end in reminder["loose_ends"]] == ["unapproved_bill"] * ITEMS
    for estimate in estimates[:APPROVED]:
        approve(204, estimate, [])

    fill_approvals(bills)
    check_statement()
    assert call(409, "POST", "/leases/1/settlement", {})["code"] == "loose_ends"
    call(201, "POST", "/leases/1/settlement", {"waive_loose_ends": True})


def check_final(path):
    for final in read_together(f"{path}/final"):
        assert final["totals"] == {
            "held": 10_000_000, "deductions": 45_000_000, "refund": 0, "balance_owed": 35_000_000}
        assert len(final["estimates_needing_bill"]) == (APPROVED - 1) * ITEMS
    for letter in read_together(f"{path}/final.txt"):
        assert letter.count(" plus $4,000.00 tax at 25% on bill ") == APPROVED * ITEMS
        assert letter.count(", cut to $0.00 by the $90,000.00 limit") == ITEMS


def hold_and_settle():
    """The bills are for earlier work, so the final statement lists them and every estimate."""
    items = fill_apartment(2)
    path = f"/leases/{fill_lease(2, items)}"
    add_next_tenant(2, items)
    estimates, bills = fill_documents(items, billed_on="2022-01-01")

    # With one estimate fewer than there are bills, each item's limit cuts its last bill.
    held = estimates[:APPROVED - 1]
    for estimate in held:
        approve(204, estimate, estimate["lines"])
    settled = call(201, "POST", f"{path}/settlement", {"hold": True, "waive_loose_ends": True})
    assert settled["hold"]["held"] == 10_000_000
    for letter in read_together(f"{path}/statement.txt"):
        assert letter.count("Tenant's share: $10,000.00") == len(held) * ITEMS
        assert letter.count(" has a limit of $90,000.00.") == ITEMS
    for estimate in held:
        approve(204, estimate, [])

    fill_approvals(bills)
    check_final(path)
    for page in read_together("/deadlines"):
        [reminder] = page["items"]
        assert reminder["stage"] == "final" and len(reminder["loose_ends"]) == ITEMS
    call(201, "POST", f"{path}/final", {"waive_unbilled": True, "waive_loose_ends": True})
    check_final(path)


with_server(fill_and_settle)
with_server(check_statement)
with_server(hold_and_settle)
