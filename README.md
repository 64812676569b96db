# Debate entries and judging owed

An HTTP service for one debate tournament, with its data in Postgres. SPEC.md says what it's for.
