# Notes

## Rules that must always hold
1. I'm never charged for an item that the landlord or I recorded as damaged when I moved in.
2. I pay only for the life that an item had left, and nothing if the landlord's records show that it was past its useful life. That holds on both statements, and a final one never uses a larger fraction than my first one showed.
3. A bill's portions never add up to more than its total, and no portion is charged twice or for more than it cost.
4. My deductions and my refund equal my deposit plus any balance that I owe. On a final statement, they equal what was held plus the final balance.
5. Every dollar deducted has new damage and an approved bill behind it, and none is for work after the next tenant was seen to get the item sound.
6. Once my first or final statement is settled, it never changes. It and its letter keep their amounts, dates and words, whatever zone is set later.
7. Only the landlord and I see my lease, and neither of us can erase what the other recorded.
8. A statement with a loose end is never settled unless the landlord waived loose ends. No tenant is shown an unapproved line, unless it was approved when a statement of theirs was settled with it.
9. Settling either statement on its deadline's day, in the landlord's zone, is never late.
10. Every dollar held ends up refunded, or charged once against an approved bill for new damage.
11. My final charge for an item is never more than the limit that my first statement set.
12. I pay tax only on the lines that I'm charged for, and only for the life that was left.
13. I can check each charge, with its tax, from the letter alone.

## Other rules
### Leases and days
- A lease is a whole tenancy, with one tenant account, so a renewal keeps its lease and its move-in record. The next lease can be entered once this one has a move-out date, which may be in the future.
- `TIME_ZONE` decides today's date and the day on which any record was made, even one from before it was set. The JSON's `recorded_at` is in UTC.
- A first statement is due `days_to_settle` calendar days after the move-out, and a final one 30 days after the day of settling. Missing either deadline marks that statement as late, and changes no amount.

### Damage and age
- At move-in, the worst record by either party counts. At move-out, the landlord's latest counts, or the tenant's if the landlord made none. If the tenant's differs, it's only shown as a dispute.
- A tenant may add to an item's move-in record for 14 days from the lease's start, or from that item's first move-in record if that's later. If the record that a letter shows was entered more than 14 days after the start, by either party, the letter gives that day before any note.
- An item's age is taken on the move-out day, from its latest installation that isn't the landlord's replacement. For one lease, a replacement is any installation on or after its move-out day, or in the 30 days before that and after the day that it starts. With no other installation, the age is unknown.
- Age reduces repairs as well as replacements. An item that's worse at move-out than at move-in is shown as worsened, even if it can't be charged.

### Bills, estimates and tax
- A line belongs to the lease of its apartment that had most recently ended on its `visited_on` day, even if the next tenant has arrived. But an estimate's line belongs to a lease that ends on that day or in the next 30, if that lease had started. If two such leases fit, it's the one that ends first.
- A line doesn't count if it's dated after the day on which a later lease's move-in record, made on or after the move-out day, showed the item as good or worn. If that record was wrong, the landlord records the damage on the later lease, and the line counts again.
- An approved estimate's line for a chargeable item needs a bill until the same contractor's bills for that item add up to more than half of its amount, both before tax. Those are the lease's approved bills from that day or later, on either statement. Until then it's listed, held and waived with its whole share, and one for $0 needs a bill of at least a cent. A chargeable item with neither an estimate nor a bill is unpriced damage, and needs a bill too.
- A `tax_percent` is from 0 to 30, with up to three places. A document's total has to cover its lines plus the tax on their sum, and a line costs its amount plus its own tax. Each tax is to the nearest cent, and half a cent goes up. If the lines would then cost more than the total, the last ones that were rounded up are rounded down until they fit, and the letter says so. So two $10.10 lines at 5%, with a total of $21.21, get $0.51 and $0.50.
- A line is shown with its `tax` just when its document has a `tax_percent`, even one of 0. Statements, letters and `/deadlines` give that percentage with it.
- The landlord bears the part of a bill that's on no line, such as work on a hallway, with its tax. They also bear a bill that comes after settling, unless it goes on a final statement.
- A contractor's reference is taken once for estimates and once for bills, and an item's name once in a room, ignoring case and outer spaces. A `visited_on` can't be later than tomorrow.

### Settling
- An item is a loose end if its verdict is `no_move_out_record`, `no_move_in_record` or `age_unknown`, with or without a bill. It's one for `unapproved_bill` if it has new damage, and an unapproved bill line that would be on the statement if it were approved. A final statement has only that last kind. Loose ends are listed in the statement's order, and only in `/deadlines`.
- Settling either statement is refused for loose ends only if nothing else refuses it, and neither waiver stands in for the other.
- A settled lease takes no more changes or findings, and the lines that either statement charged for more than $0 stay approved.

### Holds and final statements
- `hold` holds every estimate that still needs a bill, even if `waive_unbilled` is sent too, and with no such estimate there's no hold. Unpriced damage and loose ends still need their waivers.
- An item's limit is the most that the tenant's shares of any one contractor's held estimates for it add up to. What's held is the sum of the limits, or the whole refund if that's less, even $0. It's a part of the refund in `totals`. The first letter gives each limit, except for a hold from before letters did, whose limit is the sum of all of the item's shares.
- A final statement covers only the held items. It charges each one's approved bills, from any contractor, that weren't on the first statement, even for $0. They're taken in order of line id until that item's own limit is used up, and the rest is the landlord's cost. What the hold doesn't cover is owed, on top of any balance on the first statement.
- A held estimate still needs its bill if it has since been unapproved or withdrawn, or if its item's limit is used up.
- Until it's settled, a final statement uses the life that the records now give for the move-out day, if that's known and leaves a smaller fraction than the first statement showed. Its item then has a `corrected_life`, which the letter gives, and keeps its limit. One that's now past its life neither needs a bill nor is a loose end, and the letter says why it isn't charged.

### What people see, and how much they may send
- A tenant can infer these things about other tenants. Ids count up across the service, so a gap shows how many leases, findings or lines came between their own. A former tenant can still list the apartment's items and the days on which they're replaced. Which work is on an unsettled statement can hint at the next tenant's move-out day, and at whether they got an item sound. A tax that's rounded down shows that its document has other lines, and next to nothing that's on no line.
- A statement and its letter list the items by room, and then in the order that they were added.
- In every letter, settled or not, each run of white space in text that someone typed is one space. Characters that are unprintable or print as blank space, such as the blank Braille cell and Hangul's fillers, count as white space, and so do other invisible ones that follow it. A note or description that's all white space is left out. The JSON has the text as it was typed.
- Names have up to 100 characters, notes and descriptions 500, and amounts go up to $10,000,000. Dates are in the years 1800 to 2999, a life is up to 1,200 months, and `days_to_settle` up to 365.
- An apartment may have 500 items and 5,000 approved lines, each party to a lease 2,000 findings, a document 500 lines and a contractor 50,000.
- A contractor may ask to withdraw 100 documents in 24 hours, and then gets 429. Each running copy of the server counts by itself. The landlord has no such limit.
