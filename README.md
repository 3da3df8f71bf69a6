# Where Wet Paint Runs

An HTTP service, on Postgres, that follows wet paint through a watercolor exercise. SPEC.md has the
brief, and NOTES.md the rules.
