# multilingual

Resolves a record with translated fields into one reader's language. SPEC.md says what it's for.
