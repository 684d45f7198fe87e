# Carving Sent Out

An HTTP service on Postgres for a furniture workshop that sends pieces out to carvers, inlayers and polishers. SPEC.md has the brief, and NOTES.md has the rules.
