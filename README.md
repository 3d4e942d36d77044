# Move-Out Deposit Statement

An HTTP service on Postgres for a small landlord. It compares move-in and move-out inspections, matches contractors' bills to new damage, allows for each item's age and settles the deposit. If a bill hasn't come, it can hold money on the estimate, and account for it in a final statement.

## Running it
Build it with `stet build`. It needs Postgres 14 or later, and creates its tables when it starts.

    export LANDLORD_TOKEN=$(openssl rand -hex 16)
    DATABASE_URL=postgres://user:password@localhost/deposits tmp/main

It listens on 127.0.0.1:8080, unless you set `HOST` or `PORT`. To serve it under a domain name, list that in `HOSTS`.

Days end in UTC, unless you set `TIME_ZONE` to a name such as `America/Los_Angeles`. With an unknown name, the server doesn't start. The zones' rules are built in, so if the law changes your clocks, build it again with a newer Stet.

Once this build has run, an earlier one won't start on its database, since it would get limits and settled letters wrong. Stop every copy of it before you upgrade.

## From move-in to refund
On an empty database, in a shell that has the same `LANDLORD_TOKEN`:

```sh
api() { curl -sS -w '\n' -H "Authorization: Bearer $LANDLORD_TOKEN" "127.0.0.1:8080$@"; }

api /accounts --json '{"name": "Ann", "role": "tenant"}'
api /accounts --json '{"name": "Cy Floors", "role": "contractor"}'
api /apartments --json '{"name": "1A"}'
api /apartments/1/items --json '{"room": "Bedroom", "name": "Carpet",
  "installed_on": "2022-02-20", "useful_life_months": 96}'
api /leases --json '{"apartment_id": 1, "tenant_id": 2, "starts_on": "2024-03-01",
  "deposit": 1000, "days_to_settle": 21}'
api /leases/1/inspections --json '{"stage": "move_in", "findings": [{"item_id": 1, "condition": "good"}]}'

api /leases/1 -X PATCH --json '{"moved_out_on": "2026-02-20"}'
api /leases/1/inspections --json '{"stage": "move_out",
  "findings": [{"item_id": 1, "condition": "destroyed", "note": "Burned through"}]}'
api /deadlines    # The carpet still needs a bill.

api /contractors/3/documents --json '{"kind": "bill", "reference": "B-17", "total": 950,
  "lines": [{"item_id": 1, "work": "replacement", "description": "New carpet",
             "amount": 900, "visited_on": "2026-02-24"}]}'
api /documents/1/approval -X PUT --json '{"line_ids": [1]}'
api /leases/1/settlement --json '{}'
api /leases/1/statement.txt    # Half of its life was left, so $450 is kept and $550 refunded.
```

If only an approved estimate has come by the deadline, settle with a hold instead:

```sh
api /leases/1/settlement --json '{"hold": true}'    # For a $900 estimate, $450 is held and $550 paid now.

# Within 30 days, once the bill is approved:
api /leases/1/final --json '{}'
api /leases/1/final.txt    # For an $800 bill, $400 is kept and $50 refunded.
```

## Sales tax
Enter a bill or an estimate as it's printed: its lines before tax, its `tax_percent`, and its `total` with the tax.

```sh
api /contractors/3/documents --json '{"kind": "bill", "reference": "B-18", "tax_percent": 8.25,
  "total": 974.25, "lines": [{"item_id": 1, "work": "replacement", "description": "New carpet",
                              "amount": 900, "visited_on": "2026-02-24"}]}'
```

Each line gains its `tax`, and the tenant's share is taken of the two together. Their letter says:

    $900.00 replacement plus $74.25 tax at 8.25% on bill B-18 from Cy Floors (New carpet)
      $974.25 x 1461/2922 = $487.12

A line's tax is to the nearest cent. If that would make the lines cost more than the total, just enough of those taxes are rounded down instead, and the letter says so.

## Routes
Each caller sends their own bearer token. The landlord may call every route.

| Route | Also open to | What it does |
|-|-|-|
| `POST`, `GET /accounts` | | Adds or lists tenants and contractors |
| `POST /accounts/:id/token` | | Issues an account's token, which ends its last one |
| `POST /apartments`, `/apartments/:id/items` | | Adds an apartment, or an item in one of its rooms |
| `GET /apartments`, `/apartments/:id/items`, `/items/:id/installations` | Contractors, and its tenants | Lists them |
| `PUT`, `DELETE /items/:id/installations/:day` | | Records that an item was replaced, with its `useful_life_months`, or removes a wrong date |
| `POST /leases`; `PATCH`, `DELETE /leases/:id` | | Adds a lease, sets its `moved_out_on` or corrects its terms, or removes one that has no records |
| `GET /leases`, `/leases/:id`, `/leases/:id/findings` | Its tenant | Shows leases, and all that was recorded |
| `POST /leases/:id/inspections` | Its tenant | Records items as `good`, `worn` (normal wear), `damaged` or `destroyed` |
| `POST /contractors/:id/documents` | That contractor | Submits an `estimate` or a `bill`. Each line is a `repair` or `replacement` of an item in any apartment, and `visited_on` is the day that it was looked at or done. It may have a `tax_percent`, from 0 to 30 with up to three places |
| `GET /documents`; `GET`, `DELETE /documents/:id` | Its contractor | Shows documents, or withdraws an unapproved one |
| `PUT /documents/:id/approval` | | Sets which of its lines are approved. Only those count |
| `GET /leases/:id/statement`, `/leases/:id/statement.txt` | Its tenant | The statement as JSON or as a letter, with a reason for each item |
| `GET /deadlines` | | Unsettled statements, soonest first, with their `stage` (`first` or `final`), the estimates that still need a bill, the damage that has no price, and `loose_ends`: items that lack a record or an age, or whose bill awaits approval |
| `POST /leases/:id/settlement` | | Settles the deposit, and its statement then never changes. If bills are outstanding, it needs `"waive_unbilled": true`, and if there are loose ends, `"waive_loose_ends": true`. With `"hold": true`, estimates that need a bill are held and not waived, and the reply and the statement have `hold`: what's `held`, what's `paid_now`, and `final_due_by` |
| `GET /leases/:id/final`, `/leases/:id/final.txt` | Its tenant | The final statement of a deposit with a hold, as JSON or as a letter. It charges each held item's new bills, up to that item's `limit`. If you've since corrected an item's life so that less was left, it uses that `corrected_life` |
| `POST /leases/:id/final` | | Settles the final statement. It takes the same two waivers |
| `GET /healthz` | Anyone | Says that the server is up. It doesn't ask the database |

Money is in dollars, with up to two places. Lists take `limit` and `after`, and reply with `items` and `next`. A write that's sent again with the same `Idempotency-Key` header is done once, apart from issuing a token. NOTES.md has the finer rules.

## What it can't tell
- **Whether a late record is true.** A move-in record counts whenever it's entered, even after the move-out, and settling doesn't wait for the tenant to answer it. If it was entered more than 14 days after the lease's start, the letter gives the day.
- **Whose damage a second repair is for.** If an item is handed on to the next tenant damaged or uninspected, is mended and then breaks again before the last tenant's deposit is settled, the last tenant is charged both bills. Leave the second one unapproved.
- **Which item a tenant damaged, if it was replaced near the move-out.** An installation in a lease's last 30 days is taken as your replacement of what they damaged. If they really ruined the new one, they're charged by the old one's age, which may be nothing. One from 31 days before or earlier is taken as the item that they left, so if it really replaced their damage, they're charged for a nearly new one. Check the installation that the letter gives before you settle.
- **Whether a bill is for the whole job.** An estimate counts as billed once its contractor's bills for the item pass half of it. So a large part payment, or a bill for another job on that item, ends the warning and leaves nothing held for the rest. One bill can also answer several estimates. And a job that's finished for half of its estimate or less still seems to need a bill, so holding would keep its whole share on top of the deduction. Settle that with `waive_unbilled`, and without `hold`.
- **Whether two estimates are rivals.** Different contractors' estimates for an item are taken as prices for one job, and one contractor's as separate jobs. If one supplies the carpet and another lays it, the limit covers only the dearer part, and the rest is your cost. If one revises their price, both are held, so take back the approval of the old one before you settle.

## What's proved, and what isn't
### Proved
These hold of the calculations, for any records that they're given. "Where the proofs stop", below, applies to all of them.

**The statement** (src/rules/)
- An item is chargeable if all of these hold, and never otherwise: it has a move-in record, no move-in record shows damage, its move-out record shows damage, and it's known to have had life left.
- An item's life is that of its latest installation that isn't a replacement. A replacement is one on or after the move-out day, or in the 30 days before that and after the lease's start.
- The move-out record that counts is the landlord's latest, or the tenant's if the landlord made none. If the tenant's latest gives another condition, it's kept as a dispute.
- For a chargeable item, the tenant's share of each bill line is its amount plus any tax, times the fraction of the item's life that was left, rounded down to the cent. Any other item is charged nothing, and the reason in its `verdict` is true of the records.
- An item's deduction comes only from its own bill lines, each taken once and for no more than it cost. The items' deductions add up to the total.
- Deductions and the refund equal the deposit plus the balance owed. A statement never has both a refund and a balance owed.
- A line for another apartment's item makes no difference to a statement, once each line's tax is set. It can lower a tax by a cent, as "Sales tax" describes.

**What's still missing** (src/rules/)
- An estimate for a chargeable item is listed as needing a bill until its contractor's bills for that item, from that day or later, add up to more than half of its amount, both before tax. No other estimate is listed.
- The items that are listed as having no price are the chargeable ones with neither an estimate nor a bill. If both lists are empty, every chargeable item has a bill.
- The loose ends are the items whose verdict is a missing record or an unknown age, and the chargeable ones with a bill that awaits approval. Each is listed once, with its reason, in the statement's order.

**Move-in records** (src/rules/)
- A tenant's time to report an item's move-in damage ends 14 days after the lease's start, or after the item's first move-in record if that's later.
- A move-in record is late if it was entered more than 14 days after the lease's start, and not otherwise. It's then marked with the day that it was entered.

**Sales tax** (src/rules/sales_tax.stet, src/documents.stet)
- A document's total passes its check if it covers the sum of the lines plus the tax on that sum, to the nearest cent, and fails if it doesn't. A document with no `tax_percent` gets no tax.
- A document's lines and their taxes never add up to more than its total.
- Each line's tax is its percentage to the nearest cent, and half a cent goes up. If those taxes wouldn't fit in the total, just enough of them are rounded down instead. Which ones is only tested.

**Holds and final statements** (src/rules/)
- Asking for a hold gives one if an estimate needs a bill, and none otherwise. The final statement is then due 30 days after settling.
- An item's limit is the most that the tenant's shares of any one contractor's estimates for it add up to, among those that need a bill. What's held is the sum of the limits, or the refund if that's less. The rest of the refund is paid now.
- A final statement covers the held items, and no others. Each is charged its own bill lines that weren't on the first statement, one after another, until its limit is used up.
- No item is charged more than its limit, or for anything but new damage.
- A line's amount and tax are charged for the life that the first statement showed was left, or the life that's on record now if that's a smaller fraction. An item that the records show was past its life is charged nothing. One whose `corrected_life` has no days left is no loose end.
- The final deductions and refund equal what was held plus the final balance owed. A final statement never has both a refund and a balance owed.
- Unless its item is now past its life, a held estimate is listed as needing a bill until its contractor's bills for that item, from that day or later, add up to more than half of its amount, both before tax. Those on the first statement count too.

**Settling** (src/reports.stet, src/settlements.stet, src/final_settlements.stet)
- Settling works out the statement by the rules above, as of today. That statement is the one that's handed on to be saved, with today's date, and the reply has its totals.
- A first statement uses its lease's deposit, start and move-out day. It's due `days_to_settle` days after the move-out, and is late only after that day.
- A final statement uses the first statement, what that held and the limits that were saved with it. It's late only after `final_due_by`.
- A deposit is never settled before the move-out day, and money is held only if the landlord asks.
- Neither statement is settled while it has a loose end or is waiting for a bill, unless the landlord waives that. On a first statement, estimates may be held instead, but damage with no price still needs the waiver.

**Routes** (src/main.stet)
- Every route that writes is declared as the landlord's alone, apart from three: recording an inspection, submitting a document and withdrawing one.

### Where the proofs stop
The work around those calculations is only tested, or checked at run time:
- **What goes in.** That's loading the right lease, findings, installations, lines, taxes and saved limits, in the right order, and finding the bills that await approval. It includes which tenant a bill belongs to, and which time zone is used.
- **What comes out.** That's what is saved, what the routes that show a statement or `/deadlines` reply, and all of the JSON and the letters.
- **Who gets through.** That's signing in, who may read what, and who may make those three writes. It includes refusing a late move-in report or a total that fails its check, and accepting a valid request.

The proofs say nothing of a request that panics. They also can't tell that one job was entered as two lines, or on two bills. If both are approved, both are charged.

### Checked at run time
The database refuses a write, from any route, unless these hold (src/database.stet):
- A bill's portions, with their tax, don't exceed its total, and an apartment's leases don't overlap.
- A settlement adds up, has its lease's deposit, and isn't dated before the move-out.
- A hold is the sum of its items' limits, or the refund if that's less. It's due 30 days after settling, and has each item's life as it then was.
- A final settlement adds up to what was held, and charges only held items, each within its limit.
- A line is charged in one settlement at most, first or final. It's on an approved bill, for work in that lease's apartment on or after the move-out day. That work came before a later tenant moved out, and not after the day on which one was seen to get the item sound. The database takes the server's word for when a day begins.
- When a deduction is saved, the lease's own records show that the item was sound at move-in and damaged at move-out, and the amount is no more of the line's cost, with its saved tax, than the life that was left. A final one has to fit the life in the hold, and also the one that's then on record, if any is.
- Findings, settlements of both kinds, holds and deductions are never changed or removed, and a settled lease takes no changes or findings.

Those rules stop a charge that the records don't support from being settled. They don't notice a charge that's left out, and don't read an unsettled statement or the saved copy of a settled one.

`/deadlines` is sorted by a deadline that's worked out in SQL. Each entry is checked against the proved one, and the request fails if they differ.

### Only tested
- Loading a lease's records, matching a line to its lease, finding the bills that await approval for either statement, and the order of `/deadlines`. src/model.tests compares these with a plain model, over generated histories. src/blame.tests checks that each repair is charged to the tenant who did the damage, apart from the second repair that's described above.
- Reading `TIME_ZONE`, and that each rule is given that zone. src/time_zone.tests tries each on both sides of midnight, in eight zones.
- Who may see and do what (src/access.stet). src/access.tests tries to cross from one tenant to another, and from one contractor to another, on every route that they can use.
- That no reply to a tenant depends on an unapproved line, on a shared document's total or its other portions, or on another lease's deposit, findings or settlement (src/privacy.tests). Ids, the next tenant's move-out day, whether they got an item sound, and a tax that's rounded down to fit a total are exceptions, which NOTES.md allows.
- That valid requests are accepted, that a late move-in report is refused, the JSON and the letters (with the tax that they show), that a settled statement is served from its saved copy, races and retries, and the largest inputs (the scripts in test/).
