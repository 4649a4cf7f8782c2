# Account Recovery Notice Broker

A TCP broker that decides which of an account's devices should hear about a recovery attempt, and how much each may be told. SPEC.md has the brief, and NOTES.md the rules.
