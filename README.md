# Move-Out Deposit Statement

This is an HTTP service for a small landlord who has to explain every dollar kept from a deposit. It compares the move-in and move-out inspections, matches contractors' bills to new damage, and writes the tenant a statement. It keeps its records in Postgres, and moves no money.

A tenant is charged for an item only if it was recorded as sound at move-in, was recorded as damaged at move-out, and is known to have had useful life left. Normal wear is free. They pay each approved bill for that item, with its tax, times the fraction of its life that was left, rounded down to the cent. An estimate is never deducted, but money can be held on one until the bill comes. NOTES.md has the finer rules.

## Settling a deposit
You need Stet, Postgres 14 or later, and curl 7.82 or later. This starts the service on a development database, which is empty the first time:

```sh
export LANDLORD_TOKEN=only-for-this-example
stet run
```

Once it's listening, run this in a second shell. Ann has ruined a carpet that had half of its life left, and Cy replaces it for $900.

```sh
export LANDLORD_TOKEN=only-for-this-example
api() { curl -sS -w '\n' -H "Authorization: Bearer $LANDLORD_TOKEN" "127.0.0.1:8080$@"; }

api /accounts --json '{"name": "Ann", "role": "tenant"}'
api /accounts --json '{"name": "Cy Floors", "role": "contractor"}'
api /apartments --json '{"name": "1A"}'
api /apartments/1/items --json '{"room": "Bedroom", "name": "Carpet",
  "installed_on": "2022-02-20", "useful_life_months": 96}'
api /leases --json '{"apartment_id": 1, "tenant_id": 2, "starts_on": "2024-03-01",
  "deposit": 1000, "days_to_settle": 21}'
api /leases/1/inspections --json '{"stage": "move_in",
  "findings": [{"item_id": 1, "condition": "good"}]}'

api /leases/1 -X PATCH --json '{"moved_out_on": "2026-02-20"}'
api /leases/1/inspections --json '{"stage": "move_out",
  "findings": [{"item_id": 1, "condition": "destroyed", "note": "Burned through"}]}'
api /deadlines

api /contractors/3/documents --json '{"kind": "bill", "reference": "B-17", "total": 900,
  "lines": [{"item_id": 1, "work": "replacement", "description": "New carpet",
             "amount": 900, "visited_on": "2026-02-24"}]}'
api /documents/1/approval -X PUT --json '{"line_ids": [1]}'
api /leases/1/settlement --json '{}'
api /leases/1/statement.txt
```

The last command prints Ann's letter, which keeps $450 and refunds $550. It's marked as late, since the example's deadline has passed. The letter ends with the arithmetic:

```text
  Installed 2022-02-20 with a 96-month life: 1461 of 2922 days left.
  $900.00 replacement on bill B-17 from Cy Floors (New carpet)
    $900.00 x 1461/2922 = $450.00
```

A deposit can be settled from the move-out day on, and settling can't be undone. It's refused while new damage still needs a bill, unless you send `"waive_unbilled": true`. It's also refused while there's a *loose end*, such as a missing inspection or a bill that you haven't approved, unless you send `"waive_loose_ends": true`. Either waiver gives that money up.

If you only have an approved estimate by the deadline, settle with `"hold": true`. The reply's `hold` says what's `held` for the tenant's share of it, and what's `paid_now`. You then have until `final_due_by` to approve the bill and settle a *final statement*, which refunds what's left.

Enter a taxed bill as it's printed, with its lines before tax, its `tax_percent`, and its `total` after tax.

## Running it for real
`stet build` writes the program to tmp/main, and `stet release` writes the one to ship to out/. It creates and upgrades its tables when it starts. Stop every running copy before you upgrade, and keep a backup, since an older version may refuse the upgraded database.

| Setting | What it's for |
|-|-|
| `DATABASE_URL` | It names the database, as in `postgres://user:password@localhost/deposits`. |
| `LANDLORD_TOKEN` | It's your secret, of 16 bytes or more. `openssl rand -hex 16` makes one. |
| `TIME_ZONE` | It says where a day ends, as in `America/Los_Angeles`. The default is UTC, and an unknown name stops the server. The zones are built in, so rebuild with a newer Stet if the law changes your clocks. |
| `HOST`, `PORT`, `HOSTS` | It listens on 127.0.0.1:8080 unless you set the first two. `HOSTS` lists any domain names that it answers to. |

## Routes
Each caller sends their own bearer token, and the landlord may call every route. Money is in dollars, with up to two places. Lists take `limit` and `after`, and reply with `items` and `next`. A write that's sent again with the same `Idempotency-Key` header is done once, apart from issuing a token.

| Route | Also open to | What it does |
|-|-|-|
| `POST`, `GET /accounts` | | Adds or lists tenants and contractors. |
| `POST /accounts/:id/token` | | Issues an account's token, which ends its last one. |
| `POST /apartments`, `/apartments/:id/items` | | Adds an apartment, or an item in one of its rooms. |
| `GET /apartments`, `/apartments/:id/items`, `/items/:id/installations` | Contractors, and its tenants | Lists them. |
| `PUT`, `DELETE /items/:id/installations/:day` | | Records that an item was replaced, with its `useful_life_months`, or removes a wrong date. |
| `POST /leases`; `PATCH`, `DELETE /leases/:id` | | Adds a lease, changes its terms, or removes one that has no records. |
| `GET /leases`, `/leases/:id`, `/leases/:id/findings` | Its tenant | Shows leases, and all that was recorded. |
| `POST /leases/:id/inspections` | Its tenant | Records items as `good`, `worn` (normal wear), `damaged` or `destroyed`. |
| `POST /contractors/:id/documents` | That contractor | Submits an `estimate` or a `bill`. Each line is a `repair` or `replacement` of an item in any apartment, and `visited_on` is the day that it was looked at or done. |
| `GET /documents`; `GET`, `DELETE /documents/:id` | Its contractor | Shows documents, or withdraws an unapproved one. |
| `PUT /documents/:id/approval` | | Sets which of its lines are approved. |
| `GET /deadlines` | | Lists unsettled statements of either `stage`, soonest first, with the estimates that need a bill, the damage that has no price, and the loose ends. |
| `GET /leases/:id/statement`, `/leases/:id/final` | Its tenant | Shows the first or final statement as JSON. Add `.txt` for its letter. |
| `POST /leases/:id/settlement`, `/leases/:id/final` | | Settles the first or final statement. |
| `GET /healthz` | Anyone | Says that the server is up, without asking the database. |

## Limits
**Some things can't be charged.**
- Rent, utilities and cleaning can't be deducted, so the balance owed leaves them out.
- An item that was damaged at move-in is never charged, even if it's replaced during the lease and the new one is ruined.
- A bill for work before the move-out day isn't charged, and nothing says that it was left off.
- A bill can't have a discount, or tax on only some of its lines. If its total has room, a `tax_percent` taxes them all, and the tenant pays tax that nobody was billed.

**It believes the records, whenever they're entered.**
- You can enter a move-in record after the move-out, and settle before the tenant answers it. The letter does give its day. If you don't settle, they have 14 days to record the item as damaged, which cancels the charge for good.
- You can change a move-out record long afterward, and the letter shows neither the day nor the earlier record.
- If the next tenant records an unmended item as good or worn, later bills for it drop off the statement with no warning. Record the damage on their lease to bring those back.
- Once a lease has a finding, it can't be removed or given to another tenant, so an account that was chosen by mistake goes on seeing it. Once one line of a bill is charged, a typo in another can't be mended under that reference.

**It goes by dates to tell whose damage a bill is for.**
- The last tenant can be charged for the next one's damage, if the item was handed on damaged or uninspected, is mended, and breaks again. Leave the second bill unapproved. Even when it isn't charged, an approved bill from the next tenancy can appear on the last tenant's letter, with its amount and description.
- A short next lease can take an estimate or a bill that was for the last tenant, who then can't be charged for it. If that lease is entered after a hold, one estimate can be held from both tenants.
- An installation in a lease's last 30 days is taken as your replacement, and an earlier one as the item that the tenant left. If that's wrong, they're charged by the wrong age, so check the date in the letter.

**It can't tell which documents are for the same job.**
- One job that's entered twice, as `B-17` and `B 17` or as two lines, is charged twice if you approve both.
- An estimate counts as billed once its contractor's bills for that item pass half of it, so a large part payment leaves nothing held for the rest.
- If the job cost half of its estimate or less, or someone else did it, `hold` keeps the estimate's share on top of the deduction. If a contractor revises a price, both are held. Take back the approval of such an estimate before you settle.
- The dearest contractor's estimates set an item's limit on the final statement. You bear anything over that, such as a second contractor's part of the job, or tax that the estimate left out.

## What's proved, and what's only tested
`stet prove` proves these of the calculations, for any records that they're given:
- An item is charged just when, and just as much as, the top of this page says, and the reason that's given for any other is true of its records. Damage recorded at move-in, and an item past its life, are never charged.
- Deductions and the refund equal the deposit plus any balance owed. On a final statement, they equal what was held plus any balance.
- A document's lines and their tax never add up to more than its total. Each tax is to the nearest cent, unless it has to be rounded down to fit.
- A line for another apartment's item makes no difference to a statement, once each line's tax is set.
- The estimates that need a bill, the damage with no price, the loose ends, the deadlines and the 14 days for a move-in record all follow the rules in NOTES.md.
- A hold is the sum of its items' limits, or the refund if that's less. A final statement charges only held items, for bills that weren't on the first, within each limit, and for no more life than the first showed or the records now give.
- Settling hands on for saving the statement that was just worked out. It never does so before the move-out, holds money unasked, or passes over a missing bill or a loose end without its waiver.
- Every route that writes is declared as the landlord's alone, apart from recording an inspection and submitting or withdrawing a document.

The proofs say nothing of a request that panics, and the work around those calculations is only tested, by `stet test --scripts`:
- Loading a lease's records and saved limits, matching each line to its lease, finding the bills that await approval, and the order of `/deadlines` are compared with a plain model over generated histories.
- Signing in, who may see and do what, and what one tenant can learn of another are tried on every route.
- Saving, the JSON, the letters, time zones, which tax is rounded down, races, retries and the largest inputs have tests of their own. So do accepting a valid request, and refusing a late move-in report or a short total.

The database also checks every write. It refuses a settlement that doesn't add up, a charge that the stored records don't support, a line that's charged twice, overlapping leases, and any change to a finding or to what's settled. It doesn't notice a charge that's left out.

## Layout
| Path | What's there |
|-|-|
| src/main.stet | It reads the settings and starts the server. Each group of routes has its own file, such as leases.stet or documents.stet. |
| src/rules/ | These pure functions decide what a tenant pays, and carry most of the claims. |
| src/reports.stet, src/letter.stet | The first loads a lease's records for those rules, and the second writes the letters. |
| src/settlements.stet, src/final_settlements.stet | These show, settle and read back the two statements. src/waivers.stet has the refusals that they share. |
| src/access.stet | It says who may reach which rows. Its part src/line_matching.stet says which lease a line belongs to. |
| src/database.stet | It has the tables and the database's rules. Those that are no longer in force are in src/dropped_rules.stet. |
| src/*.tests | The tests are filed by subject. scene.tests has their helpers, and model.tests the plain model. |
| test/ | These scripts run the built server at its largest sizes. |
| saved/, proofs/ | `stet accept` and `stet prove` write these. Commit them, and don't edit them. |
