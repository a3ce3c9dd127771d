# radix
A radix tree map, keyed by sequences of any ordered symbol type. SPEC.md says what it has to do.
