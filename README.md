# Move-Out Deposit Statement

An HTTP service on Postgres for a small landlord. It compares move-in and move-out inspections, matches contractors' bills to new damage, allows for each item's age and settles the deposit.

## Running it
Build it with `stet build`. It needs Postgres 14 or later, and creates its tables when it starts.

    export LANDLORD_TOKEN=$(openssl rand -hex 16)
    DATABASE_URL=postgres://user:password@localhost/deposits tmp/main

It listens on 127.0.0.1:8080, unless you set `HOST` or `PORT`. To serve it under a domain name, list that in `HOSTS`.

## From move-in to refund
On an empty database, in a shell that has the same `LANDLORD_TOKEN`:

```sh
api() { curl -sS -w '\n' -H "Authorization: Bearer $LANDLORD_TOKEN" "127.0.0.1:8080$@"; }

api /accounts --json '{"name": "Ann", "role": "tenant"}'
api /accounts --json '{"name": "Cy Floors", "role": "contractor"}'
api /apartments --json '{"name": "1A"}'
api /apartments/1/items --json '{"room": "Bedroom", "name": "Carpet",
  "installed_on": "2022-02-20", "useful_life_months": 96}'
api /leases --json '{"apartment_id": 1, "tenant_id": 2, "starts_on": "2024-03-01",
  "deposit": 1000, "days_to_settle": 21}'
api /leases/1/inspections --json '{"stage": "move_in", "findings": [{"item_id": 1, "condition": "good"}]}'

api /leases/1 -X PATCH --json '{"moved_out_on": "2026-02-20"}'
api /leases/1/inspections --json '{"stage": "move_out",
  "findings": [{"item_id": 1, "condition": "destroyed", "note": "Burned through"}]}'
api /deadlines    # The carpet still needs a bill.

api /contractors/3/documents --json '{"kind": "bill", "reference": "B-17", "total": 950,
  "lines": [{"item_id": 1, "work": "replacement", "description": "New carpet",
             "amount": 900, "visited_on": "2026-02-24"}]}'
api /documents/1/approval -X PUT --json '{"line_ids": [1]}'
api /leases/1/settlement --json '{}'
api /leases/1/statement.txt    # Half of its life was left, so $450 is kept and $550 refunded.
```

## Routes
Each caller sends their own bearer token. The landlord may call every route.

| Route | Also open to | What it does |
|-|-|-|
| `POST`, `GET /accounts` | | Adds or lists tenants and contractors |
| `POST /accounts/:id/token` | | Issues an account's token, which ends its last one |
| `POST /apartments`, `/apartments/:id/items` | | Adds an apartment, or an item in one of its rooms |
| `GET /apartments`, `/apartments/:id/items`, `/items/:id/installations` | Contractors, and its tenants | Lists them |
| `PUT`, `DELETE /items/:id/installations/:day` | | Records that an item was replaced, with its `useful_life_months`, or removes a wrong date |
| `POST /leases`; `PATCH`, `DELETE /leases/:id` | | Adds a lease, sets its `moved_out_on` or corrects its terms, or removes one that has no records |
| `GET /leases`, `/leases/:id`, `/leases/:id/findings` | Its tenant | Shows leases, and all that was recorded |
| `POST /leases/:id/inspections` | Its tenant | Records items as `good`, `worn` (normal wear), `damaged` or `destroyed` |
| `POST /contractors/:id/documents` | That contractor | Submits an `estimate` or a `bill`. Each line is a `repair` or `replacement` of an item in any apartment, and `visited_on` is the day that it was looked at or done |
| `GET /documents`; `GET`, `DELETE /documents/:id` | Its contractor | Shows documents, or withdraws an unapproved one |
| `PUT /documents/:id/approval` | | Sets which of its lines are approved. Only those count |
| `GET /leases/:id/statement`, `/leases/:id/statement.txt` | Its tenant | The statement as JSON or as a letter, with a reason for each item |
| `GET /deadlines` | | Unsettled deposits, soonest first, with the estimates that still need a bill and the damage that has no price |
| `POST /leases/:id/settlement` | | Makes the statement final. If bills are outstanding, it needs `"waive_unbilled": true` |
| `GET /healthz` | Anyone | A readiness check |

Money is in dollars, with up to two places. Lists take `limit` and `after`, and reply with `items` and `next`. A write that's sent again with the same `Idempotency-Key` header is done once, apart from issuing a token. NOTES.md has the finer rules, and the open questions.

## What's proved, and what isn't
**Proved,** of the calculation in src/rules/, for any records that it's given:
- An item that either party recorded as damaged at move-in is never charged. Nor is one that nobody recorded as damaged at move-out, or one that was past its useful life.
- An item that was recorded as sound, that the landlord found damaged and that had life left is charged each bill's cost times the share of its days that were left, rounded down to the cent.
- An item's deduction comes only from its own bills, each taken once and for no more than it cost, and the total is the sum of the items' deductions.
- Deductions and the refund equal the deposit plus the balance owed, and nobody is both refunded and billed.

**Checked by the database on every write** (src/database.stet): a bill's portions don't exceed its total; a settlement adds up; a line is charged in one settlement at most, and is on an approved bill; findings and settlements are never changed or removed; and an apartment's leases don't overlap.

**Only tested:** loading the records, matching a line to its lease, finding the estimates that need a bill, deadlines, the time to report move-in damage, the JSON and the letter, who may see and do what (src/access.stet), races and retries, and the largest inputs (test/largest.py).
