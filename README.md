# Move-Out Deposit Statement

An HTTP service on Postgres for a small landlord. It compares move-in and move-out inspections, matches contractors' bills to new damage, allows for each item's age and settles the deposit.
