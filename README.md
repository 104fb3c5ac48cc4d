# When the Slope Failed

A landslide inventory service, on Postgres. SPEC.md says what it's for, and NOTES.md has its rules.
