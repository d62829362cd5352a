# Why Local Traffic Leaves

An HTTP service on Postgres that predicts which Chilean networks reach each other only by way of
another country. SPEC.md has the brief, and NOTES.md has the rules.
