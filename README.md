# schemafit

Rewrites a JSON Schema using only the features that a weaker validator supports, and returns the leftover checks that must run elsewhere.
