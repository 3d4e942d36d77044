# Notes

## Open questions for the owner
1. **An item was damaged at move-in, and is worse at move-out. Is any of it charged?** Today, no. A bill doesn't say which dollars mend the old damage, so the statement shows that the item worsened and charges nothing. Listing items finely ("north wall") keeps the loss small.
2. **Does age reduce repairs, or only replacements?** Today, both, so an item past its useful life carries no charge at all.
3. **May money be kept on an estimate alone?** Today, no. Only bills are deducted, and a bill that comes after the deposit is settled is the landlord's cost.
4. **Does "any balance the tenant owes" include unpaid rent?** Today, no. It's the part of the deductions that the deposit doesn't cover.
5. **What does missing the deadline cost?** Today, nothing: the statement is marked late. In some places the landlord loses the right to deduct.
6. **How long has a tenant to record move-in damage?** Today, 14 days from the start of the lease, or from the first move-in record of that item if that's later. The landlord may enter a move-in record late, as from paper, and settling doesn't wait for those 14 days. So the landlord can record an item as good after the move-out and settle at once, and the tenant can't answer. The JSON shows when a record was made, but the letter doesn't. The alternative is to charge on such a record only once the 14 days are up, which could miss the deadline.
7. **May a tenant infer anything about other tenants?** Today, three things. Ids count up across the service, so a gap shows how many leases, findings or lines came between their own, though nothing of what those say. A former tenant can still list the apartment's items and the days on which they're replaced. And until a deposit is settled, its statement shows work in the apartment up to the next tenant's move-out, which can hint at that day, and at whether the next tenant's move-in record shows an item as sound.
8. **Is work after the next tenant arrives charged to the last one?** Today, yes, until the deposit is settled or the next lease's move-in record shows the item as sound. So if an item is handed on damaged or uninspected, is mended and then breaks again, both bills are charged unless the landlord leaves the second unapproved. The alternatives are to stop at the next tenant's arrival, or to have the landlord name the lease when approving a line.
9. **Should an estimate from a walk-through before the move-out be listed as needing a bill?** Today, no. The item is listed as having no price, and the letter says "no estimate". The alternative is to count estimates from the lease's last days.
10. **Should settling warn of anything besides missing bills?** Today, no. It goes ahead if an item with an approved bill has no move-out record or no known age, or if a further bill awaits approval, and that money is given up for good. The alternative is to ask for `waive_unbilled` then too.
11. **Which time zone ends a day?** Today, UTC. So in America, settling on the deadline's evening is marked late, and a tenant's 14th day ends early. The alternative is a setting for the landlord's zone.

## Rules that must always hold
1. I'm never charged for an item that the landlord or I recorded as damaged when I moved in.
2. I pay only for the life that an item had left, and nothing once it's past its useful life.
3. A bill's portions never add up to more than its total, and no portion is charged twice or for more than it cost.
4. My deductions and my refund equal my deposit plus any balance that I owe.
5. Every dollar kept has new damage and an approved bill behind it, and none is for work after the next tenant was seen to get the item sound.
6. Once my deposit is settled, my statement never changes.
7. Only the landlord and I see my lease, and neither of us can erase what the other recorded.

## Other rules
- A lease is a whole tenancy, with one tenant account. A renewal keeps its lease, and so its move-in record. The next lease can be entered once this one has a move-out date, which may be in the future.
- At move-in, the worst record by either party counts. At move-out, the landlord's latest counts, or the tenant's if the landlord made none. If the tenant's differs, it's shown as a dispute and doesn't change the charge.
- An item with no move-in record isn't charged, and nor is normal wear.
- An item's age is taken on the move-out day, from its latest installation before that day. With no such installation, it isn't charged.
- A line belongs to the lease of its apartment that had most recently ended on its `visited_on` day. So an estimate from before the move-out doesn't count.
- Nor does a line dated after the day on which a later lease's move-in record, made on or after the move-out day, showed the item as good or worn. If that record was wrong, the landlord records the damage on the later lease, and the line counts again.
- The part of a bill's total that's on no line, such as work on a hallway, is the landlord's cost. Tax is passed on only if it's in a line's amount.
- A contractor's reference is taken once for estimates and once for bills, and an item's name once in a room, ignoring case and outer spaces. A `visited_on` can't be later than tomorrow.
- An approved estimate needs a bill until the same contractor has an approved bill for that item, visited on that day or later and belonging to the same lease. If someone else does the work, take the estimate's approval back. Estimates for items that can't be charged aren't listed.
- The deadline is `days_to_settle` calendar days after the move-out, and that day itself is on time. Today's date is taken in UTC.
- A deposit can't be settled before the move-out day, and settling can't be undone. The lease then takes no more changes or findings, and the lines that it charged stay approved. The service moves no money.
- Names have up to 100 characters, notes and descriptions 500, and amounts go up to $10,000,000. Dates are in the years 1800 to 2999, a life is up to 1,200 months, and `days_to_settle` up to 365.
- An apartment may have 500 items and 5,000 approved lines, each party to a lease 2,000 findings, a document 500 lines and a contractor 50,000.
- A contractor may ask to withdraw 100 documents in 24 hours, and then gets 429. Each running copy of the server counts by itself. The landlord has no such limit.
