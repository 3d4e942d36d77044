# Notes

## Rules that must always hold
1. I'm never charged for an item that the landlord or I recorded as damaged when I moved in.
2. I pay only for the life that an item had left, and nothing if the landlord's records show that it was past its useful life. That holds on both statements, and a final one never uses a larger fraction than my first one showed.
3. A bill's portions never add up to more than its total, and no portion is charged twice or for more than it cost.
4. My deductions and my refund equal my deposit plus any balance that I owe. On a final statement, they equal what was held plus the final balance.
5. Every dollar deducted has new damage and an approved bill behind it, and none is for work after the next tenant was seen to get the item sound.
6. Once my first or final statement is settled, it never changes. It and its letter keep their amounts, dates and words, whatever zone is set later.
7. Only the landlord and I see my lease, and neither of us can erase what the other recorded.
8. A statement with a loose end is never settled unless the landlord waived loose ends. No tenant is shown an unapproved line, unless it was approved when a statement of theirs was settled with it.
9. Settling either statement on its deadline's day, in the landlord's zone, is never late.
10. Every dollar held ends up refunded, or charged once against an approved bill for new damage.
11. My final charge for an item is never more than the limit that my first statement set.
12. I pay tax only on the lines that I'm charged for, and only for the life that was left.
13. I can check each charge, with its tax, from the letter alone.

## Other rules
- A lease is a whole tenancy, with one tenant account. A renewal keeps its lease, and so its move-in record. The next lease can be entered once this one has a move-out date, which may be in the future.
- At move-in, the worst record by either party counts. At move-out, the landlord's latest counts, or the tenant's if the landlord made none. If the tenant's differs, it's shown as a dispute and doesn't change the charge.
- A tenant may add to an item's move-in record for 14 days from the lease's start, or from that item's first move-in record if that's later. The landlord may enter one at any time, and settling doesn't wait for the tenant's answer.
- If the move-in record that a letter shows was entered more than 14 days after the lease's start, by either party, the letter gives that day before any note. The record still counts. A letter that was settled without the day doesn't gain it.
- An item with no move-in record isn't charged, and nor is normal wear. One that was damaged at move-in and is worse at move-out is shown as worsened, and none of it is charged.
- Age reduces repairs as well as replacements, so an item past its useful life carries no charge at all.
- Only bills are deducted, never estimates. A bill that comes after the deposit is settled is the landlord's cost, unless it goes on a final statement.
- The balance owed is the part of the deductions that the deposit doesn't cover. It doesn't include unpaid rent.
- An item's age is taken on the move-out day, from its latest installation that isn't the landlord's replacement. With no such installation, its age is unknown, and it isn't charged.
- For a lease, a replacement is any installation on or after its move-out day, or in the 30 days before that and after the day that it starts. Later leases count it like any other.
- An estimate's line belongs to a lease, and to no earlier one, if it's visited on the move-out day or in the 30 days before, and not before the lease's start. On a day when one lease ends and the next starts, both may fit, and it's the one that ends.
- Any other line belongs to the lease of its apartment that had most recently ended on its `visited_on` day. So a bill from before a move-out isn't charged to that tenant.
- Work after the next tenant arrives is still charged to the last one. But a line doesn't count if it's dated after the day on which a later lease's move-in record, made on or after the move-out day, showed the item as good or worn. If that record was wrong, the landlord records the damage on the later lease, and the line counts again.
- The part of a bill's total that's on no line, such as work on a hallway, is the landlord's cost, and so is the tax on it.
- A bill or an estimate may have a `tax_percent`, from 0 to 30 with up to three places. Its lines' amounts are then before tax, and its total has to cover their sum plus the tax on that sum. A line's tax is that percentage of its amount. Both taxes are to the nearest cent, and half a cent goes up.
- A line, or portion, costs its amount plus its tax. Every share is taken of that cost, on first and final statements and for estimates.
- If a bill's or an estimate's lines would then cost more than its total, it's still taken as it's printed. The last ones whose tax was rounded up have it rounded down instead, until they fit, and the letter says "rounded down" of those. So two $10.10 lines at 5%, with a total of $21.21, get $0.51 and $0.50.
- A taxed line has its `tax` wherever it's shown. Statements, letters and `/deadlines` also give its document's `tax_percent` with it, so that the tax can be checked. With no `tax_percent` there's neither field, and with one of 0 there are both.
- A contractor's reference is taken once for estimates and once for bills, and an item's name once in a room, ignoring case and outer spaces. A `visited_on` can't be later than tomorrow.
- An approved estimate's line needs a bill until the same contractor's bills for that item add up to more than half of its amount, both before tax. Those are the approved ones that are visited on that day or later and belong to the same lease. Until then it's listed, held and waived with its whole share. Two estimates each count the same bills, and one for $0 needs a bill of at least a cent. If someone else does the work, take the estimate's approval back before settling. Estimates for items that can't be charged aren't listed.
- An item is a loose end if its verdict is `no_move_out_record`, `no_move_in_record` or `age_unknown`, with or without a bill, and that's the reason. It's one for `unapproved_bill` if it has new damage, and an unapproved bill line that would be on the statement if it were approved. They're listed in the statement's order, change no amount, and appear in no statement or letter.
- Settling is refused for loose ends only if nothing else refuses it, and neither waiver stands in for the other.
- The deadline is `days_to_settle` calendar days after the move-out, and that day itself is on time. Missing it marks the statement as late, and changes no amount.
- Settling with `hold` holds every estimate that still needs a bill, even if `waive_unbilled` is sent too. Unpriced damage and loose ends still need their waivers. With no such estimate, there's no hold.
- The tenant's shares of an item's held estimates are added up for each contractor, and its limit is the largest of those sums. Each estimate is still listed, and still needs its bill. The first letter gives each held item's limit.
- A hold keeps the limits and the words that it was placed with. One from before letters gave limits has the sum of all of an item's shares.
- What's held is the sum of the limits, or the whole refund if that's less, even $0. It's a part of the refund in `totals`, and the rest is paid now.
- A final statement covers only the items with a held estimate. Their new bills are the approved bill lines, from any contractor, that belong to the lease and weren't on the first statement, even for $0.
- Until it's settled, a final statement uses the life that the records now give for the move-out day, if that leaves a smaller fraction than the first statement showed. Its item then has a `corrected_life`. Otherwise, or if the age is now unknown, the first one's stands. The letter gives the life that's used. Limits, what's held and the estimates' shares don't change.
- A held item that's now past its life is charged nothing, and the letter says why. It neither needs a bill nor is a loose end.
- An item's new bills are charged in order of line id until its limit is used up, and the rest is the landlord's cost. One item's limit never pays for another's bill. What the hold doesn't cover is owed, on top of any balance on the first statement.
- A held estimate needs a bill by the same rule as before settling, counting the new bills and those on the first statement. That's so even if the estimate has since been unapproved or withdrawn, or the limit is used up.
- A final statement's only loose ends are items with an unapproved line that would be a new bill. Its waivers work as the first one's do, and the lines that it charges for more than $0 stay approved.
- A final statement is due 30 days after the day of settling. Until it's settled, the lease stays in `/deadlines` by that day. Missing it marks the final statement as late, and changes no amount.
- `TIME_ZONE` decides today's date and the day on which a record was made, for every rule that uses either. That includes records from before it was set. The JSON's `recorded_at` is in UTC.
- A deposit can't be settled before the move-out day, and settling can't be undone. The lease then takes no more changes or findings, and the lines that it charged stay approved. The service moves no money.
- A tenant can infer four things about other tenants. Ids count up across the service, so a gap shows how many leases, findings or lines came between their own. A former tenant can still list the apartment's items and the days on which they're replaced. And which work is on an unsettled statement can hint at the next tenant's move-out day, and at whether they got an item sound. A tax that's rounded down shows that its document has other lines, and next to nothing that's on no line.
- In every letter, settled or not, each run of white space in text that someone typed is one space. Characters that are unprintable or print as blank space, such as the blank Braille cell and Hangul's fillers, count as white space wherever they stand. So do other invisible ones that follow it. A note or description that's all white space is left out. The JSON keeps the text as typed.
- Names have up to 100 characters, notes and descriptions 500, and amounts go up to $10,000,000. Dates are in the years 1800 to 2999, a life is up to 1,200 months, and `days_to_settle` up to 365.
- An apartment may have 500 items and 5,000 approved lines, each party to a lease 2,000 findings, a document 500 lines and a contractor 50,000.
- A contractor may ask to withdraw 100 documents in 24 hours, and then gets 429. Each running copy of the server counts by itself. The landlord has no such limit.
