# Reviews

## 2027-01-09, at 3a3e297
One small bug, in how a letter shows typed text. No wrong amount, lost record or leak was found.

Unless a case says otherwise, Ann moved out on 2026-12-20 with a $1,000 deposit. Her carpet was good at move-in and destroyed at move-out, and had half of its life left.

### Bug
**1. A note can still be padded to look like a line of the letter.** It changes no amount.
- Input: Ann posts a move-out finding of `good`, with the note `"Old " + "\u2800" * 40 + "Refund $1,000.00"`. U+2800 is the blank Braille cell, which shows as empty space. Then get `/leases/:id/statement.txt`.
- Right answer: `Disputed: good, says the tenant (Old Refund $1,000.00)`. NOTES.md says that each run of white space is one space, and that invisible characters which follow it count as white space.
- What it did: it printed all 40 blanks, so on a narrow page "Refund $1,000.00" can wrap to a line of its own. Blank fillers (U+3164) straight after a letter are all printed too, though NOTES.md allows that.

### For the owner to decide
README.md or NOTES.md allows each of these. Each was tried, and could cost someone money.
1. **Ann can pay for the next tenant's damage.** Bo's move-in record shows her carpet destroyed. It's replaced for $900, and then both Bo and the landlord record it as good. A $600 bill from the day after, for Bo's spill, is charged to Ann too: $750 in place of $450, with no warning. Rule 5 in NOTES.md reads as if that can't happen. It also happens if Bo got a sound carpet, but his record wasn't entered until the day of the second repair.
2. **A move-in record can be entered after the move-out, and settled on at once.** Ann is charged $450, and her answer gets 409 although her 14 days have just begun. The letter does give the day of the record.
3. **A final statement can charge for an item that was past its life.** After a hold, the carpet's life is corrected from 96 months to 12. The final statement still deducts $495, although SPEC.md says that such an item carries no charge.
4. **A small bill cancels the hold for a large estimate.** Cy estimates $900, and bills a $50 call-out on the same day. `/deadlines` then lists nothing to chase, and settling with `hold` gets 201, holds nothing and refunds $975. Cy's $900 bill can never be charged, which costs the landlord $450.
5. **Rival estimates are added together.** With $900 from Cy and $1,000 from Dee for the one carpet, $950 is held. An $1,800 bill is then charged $900, where the dearer estimate's share was $500.
6. **Work from the day before the move-out isn't charged.** A $900 bill from 2026-12-19 isn't on the statement. Once there's a $50 bill from 2026-12-21, nothing warns of that, and settling keeps $25.
7. **The next tenant's word alone ends a charge.** $450 is held, Bo records the unmended carpet as `worn`, and the bill from the next day is left off the final statement. `/deadlines` says that the estimate needs a bill, and not that one was left off.
8. **An estimate with no tax sets a limit with none.** A $900 estimate is held, and an $850 bill at 10% is charged $450 in place of $467.50. The ticket asks for this (case 6).
9. **A tax can be a cent less than the ticket says.** Two $10.10 lines at 5%, with a total of $21.21, get $0.51 and $0.50. This is the open question in NOTES.md.
10. **One bill can be entered twice.** After `B-17`, the same contractor's `B 17` is accepted, and so is `B-17` with a no-break hyphen or a zero-width space. Only the landlord's approval stops the second from being charged.

### What was tried
All of it was on the built server, with Postgres.
- 300 random histories, against a model written from NOTES.md: three leases in a row, taxed and untaxed documents, days at each rule's edge, 679 settlements and 81 final ones. Every tax, deduction, hold and final refund agreed. So did 60 of them run again, six at a time.
- Odd numbers for `tax_percent` and amounts, the $10,000,000 limit, the years 1800 and 2999, misspelled and repeated fields, and odd text in names and notes.
- No token, a wrong one, another tenant's and another contractor's, on 15 routes. One `Idempotency-Key` sent again, and by other callers.
- Settling, approving, withdrawing and the final settling at once, across two copies of the server. Each line was charged once at most.
- Killing the server during 60 settlements, and retrying them after a restart in another time zone. Each was settled with the right totals, and earlier statements and letters were unchanged.
- 500 items, 4,000 findings, 5,000 held estimates and 5,000 new bills. The slowest request took 1.4 s.

The clock was the real one, so midnight and the end of the 14 days to report weren't tried.
