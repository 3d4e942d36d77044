# Reviews
Five of these findings have since been fixed: the first review's bug and its decisions 3, 4 and 5, and the second one's decision 1. The owner has kept the rounding in the first one's decision 9.

## 2027-01-09, at 3a3e297
One small bug, in how a letter shows typed text. No wrong amount, lost record or leak was found.

Unless a case says otherwise, Ann moved out on 2026-12-20 with a $1,000 deposit. Her carpet was good at move-in and destroyed at move-out, and had half of its life left.

### Bug
**1. A note can still be padded to look like a line of the letter.** It changes no amount.
- Input: Ann posts a move-out finding of `good`, with the note `"Old " + "\u2800" * 40 + "Refund $1,000.00"`. U+2800 is the blank Braille cell, which shows as empty space. Then get `/leases/:id/statement.txt`.
- Right answer: `Disputed: good, says the tenant (Old Refund $1,000.00)`. NOTES.md says that each run of white space is one space, and that invisible characters which follow it count as white space.
- What it did: it printed all 40 blanks, so on a narrow page "Refund $1,000.00" can wrap to a line of its own. Blank fillers (U+3164) straight after a letter are all printed too, though NOTES.md allows that.

### For the owner to decide
README.md or NOTES.md allows each of these. Each was tried, and could cost someone money.
1. **Ann can pay for the next tenant's damage.** Bo's move-in record shows her carpet destroyed. It's replaced for $900, and then both Bo and the landlord record it as good. A $600 bill from the day after, for Bo's spill, is charged to Ann too: $750 in place of $450, with no warning. Rule 5 in NOTES.md reads as if that can't happen. It also happens if Bo got a sound carpet, but his record wasn't entered until the day of the second repair.
2. **A move-in record can be entered after the move-out, and settled on at once.** Ann is charged $450, and her answer gets 409 although her 14 days have just begun. The letter does give the day of the record.
3. **A final statement can charge for an item that was past its life.** After a hold, the carpet's life is corrected from 96 months to 12. The final statement still deducts $495, although SPEC.md says that such an item carries no charge.
4. **A small bill cancels the hold for a large estimate.** Cy estimates $900, and bills a $50 call-out on the same day. `/deadlines` then lists nothing to chase, and settling with `hold` gets 201, holds nothing and refunds $975. Cy's $900 bill can never be charged, which costs the landlord $450.
5. **Rival estimates are added together.** With $900 from Cy and $1,000 from Dee for the one carpet, $950 is held. An $1,800 bill is then charged $900, where the dearer estimate's share was $500.
6. **Work from the day before the move-out isn't charged.** A $900 bill from 2026-12-19 isn't on the statement. Once there's a $50 bill from 2026-12-21, nothing warns of that, and settling keeps $25.
7. **The next tenant's word alone ends a charge.** $450 is held, Bo records the unmended carpet as `worn`, and the bill from the next day is left off the final statement. `/deadlines` says that the estimate needs a bill, and not that one was left off.
8. **An estimate with no tax sets a limit with none.** A $900 estimate is held, and an $850 bill at 10% is charged $450 in place of $467.50. The ticket asks for this (case 6).
9. **A tax can be a cent less than the ticket says.** Two $10.10 lines at 5%, with a total of $21.21, get $0.51 and $0.50. This is the open question in NOTES.md.
10. **One bill can be entered twice.** After `B-17`, the same contractor's `B 17` is accepted, and so is `B-17` with a no-break hyphen or a zero-width space. Only the landlord's approval stops the second from being charged.

### What was tried
All of it was on the built server, with Postgres.
- 300 random histories, against a model written from NOTES.md: three leases in a row, taxed and untaxed documents, days at each rule's edge, 679 settlements and 81 final ones. Every tax, deduction, hold and final refund agreed. So did 60 of them run again, six at a time.
- Odd numbers for `tax_percent` and amounts, the $10,000,000 limit, the years 1800 and 2999, misspelled and repeated fields, and odd text in names and notes.
- No token, a wrong one, another tenant's and another contractor's, on 15 routes. One `Idempotency-Key` sent again, and by other callers.
- Settling, approving, withdrawing and the final settling at once, across two copies of the server. Each line was charged once at most.
- Killing the server during 60 settlements, and retrying them after a restart in another time zone. Each was settled with the right totals, and earlier statements and letters were unchanged.
- 500 items, 4,000 findings, 5,000 held estimates and 5,000 new bills. The slowest request took 1.4 s.

The clock was the real one, so midnight and the end of the 14 days to report weren't tried.

## 2027-01-09, at 5e4568a
No new bug was found. This review looked where the one above didn't. The code is the same, so that one's findings still stand. The cases start from the same Ann and carpet.

### For the owner to decide
README.md or NOTES.md allows each of these. Each was tried, and the worst are first.
1. **A worn-out carpet can be charged as new.** Ann's is past its life, and is replaced on 2026-12-21, with a $900 bill from 2026-12-23. She owes nothing. Her move-out is then corrected to 2026-12-22, so the replacement counts as the carpet that she left. Settling keeps $899.69 with no warning, although SPEC.md says that such an item carries no charge.
2. **A move-out record can be changed long afterward, and the letter doesn't say so.** The landlord records the carpet as good at move-out. With Bo already living there, that's changed to destroyed, and $450 is kept. The letter says only "Move-out: destroyed, says the landlord". It gives neither the day, as it does for a late move-in record, nor the earlier record.
3. **A tenant can cancel their own charge after moving out.** The landlord types in the move-in record from paper after the move-out. Ann sees the $450, and within 14 days records the carpet as damaged at move-in. Nothing can undo that, `/deadlines` lists no loose end, and settling with `{}` refunds $1,000.
4. **A short next lease takes Ann's estimate and bill.** Bo rents from 2026-12-21 to 2027-01-20, and gets the carpet destroyed. Cy's estimate from 2026-12-22 is then Bo's, so Ann's $450 can't be held, only waived. If it's already held and Bo leaves on 2027-01-04, the bill from the next day is on Bo's statement at $0, and not on her final one.
5. **One estimate can be held from two tenants.** A $900 estimate from 2027-01-07 is held from Ann. Then Bo's lease and records are entered, with his move-out on 2027-01-09 and the carpet destroyed. It's held from him too, which makes $893.83 in all, and both letters list it.
6. **Money is held for a job that's already charged.** Cy estimates $900, and Dee does the work for $800. Settling with `hold` deducts $400 and holds $450 more, so Ann is paid $150 now in place of $600. NOTES.md says to take Cy's approval back first, but nothing points that out when settling.
7. **Ann can read about work in Bo's tenancy.** She left the carpet good, and Bo has no move-in record. A $300 bill from 2027-01-07, described as "Bo's dog", is on her letter with its amount and description, though she isn't charged. NOTES.md says only that such work can hint at his move-out day and records.
8. **Two slips have no proper correction.** Once a lease has a finding, it can't be given to the right tenant or removed, and it blocks the right lease until its dates are changed. Once one line of a shared bill is charged, a typo in another can't be mended: withdrawing the bill gets 409, and so does sending that line again under the bill's own reference.
9. **Some bills can't be entered as they're printed.** A $900 line with a $90 discount gets 400, and so does a bill with tax on its $600 of carpet but not on its $300 of labor. If that bill's total also covers a hallway, it's accepted, and the labor gets $24.75 of tax that nobody paid.

### What was tried
All of it was on the built server, with Postgres.
- A real midnight in `Pacific/Noumea`, during 100 first settlements, 100 final ones and a tenant's move-in reports. Lateness, `final_due_by` and the end of the 14 days all changed at midnight. The holds and the first move-in record were backdated in the database.
- 688 checks in eight zones, with records backdated to a microsecond either side of midnight, on days when clocks changed, and on the day that Samoa skipped. Five differed from Python's answer, all for Havana after 2026-11-01, where the server's zone rules (2026f) are newer than Python's (2025b).
- One database, upgraded through the builds at 83193aa, a5a90ba, 3df63b9 and ce273f7 to this one. Every settled statement and letter stayed the same, and an old hold took a taxed bill. The last two of those builds then refused to start. A copy from before sales tax that's left running still settles, at $450 in place of $487.12, so stop it before upgrading.
- Cutting the database's connection 336 times during 60 holds and final settlements, and retrying with the same `Idempotency-Key`. Each write was done once. After `pg_dump` and `pg_restore`, every statement and letter was the same.
- Settling at the same time as a tenant's move-in report, or a correction to the deposit or the item's life, across two copies of the server.
- Paging through all eight lists, with tied deadlines and wrong cursors. Odd `PATCH` bodies, installation days and ids. Replacing a token across two copies. 450 withdrawals, eight at a time, of which just 100 got through.
- A retry of the largest bill, with 500 long descriptions, gets 409 `already_done` in place of its first reply. It's still done once.
- 300,000 unapproved lines on one item, and `/deadlines` with a page of 20 leases that each have 4,000 findings. The slowest request took 1.0 s.
