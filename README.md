# Parts List Across Models

An HTTP service for one parts tree that covers many air conditioner models. SPEC.md has the brief,
and NOTES.md has the rules.
