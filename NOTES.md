# Notes

## Open questions for the owner
1. **An item was damaged at move-in, and is worse at move-out. Is any of it charged?** Today, no. A bill doesn't say which dollars mend the old damage, so the statement shows that the item worsened and charges nothing. Listing items finely ("north wall") keeps the loss small.
2. **Does age reduce repairs, or only replacements?** Today, both, so an item past its useful life carries no charge at all.
3. **May money be kept on an estimate alone?** Today, no. Only bills are deducted, and a bill that comes after the deposit is settled is the landlord's cost.
4. **Does "any balance the tenant owes" include unpaid rent?** Today, no. It's the part of the deductions that the deposit doesn't cover.
5. **What does missing the deadline cost?** Today, nothing: the statement is marked late. In some places the landlord loses the right to deduct.
6. **How long has a tenant to record move-in damage?** Today, 14 days from the start of the lease, or from the first move-in record of that item if that's later. The landlord may enter a move-in record late, as from paper, and settling doesn't wait for those 14 days.

## Rules that must always hold
1. I'm never charged for an item that the landlord or I recorded as damaged when I moved in.
2. I pay only for the life that an item had left, and nothing once it's past its useful life.
3. A bill's portions never add up to more than its total, and no portion is charged twice or for more than it cost.
4. My deductions and my refund equal my deposit plus any balance that I owe.
5. Every dollar kept has new damage and an approved bill behind it.
6. Once my deposit is settled, my statement never changes.
7. Only the landlord and I see my lease, and neither of us can erase what the other recorded.
