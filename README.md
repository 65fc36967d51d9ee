# Now Serving Some Number

A ticket-swapping game for the terminal. SPEC.md describes it.
