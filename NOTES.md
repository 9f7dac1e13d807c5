# Notes

## Open questions about the spec
- **Which schema language?** The spec names none. Schemas are read and written as JSON Schema (2020-12), since most validators take some subset of it.
- **What can every target do?** It's assumed to take `true`, `false`, and several constraints at once. Everything else is a feature that a target may lack.
- **May the residual schema use any feature?** Yes. It runs elsewhere, on a full validator.
- **Does an exact substitute get a note?** No. A note marks a place that was weakened, so an exact translation has none.

## Rules that must always hold
1. My target validator is never given a feature that it doesn't support.
2. The target schema never rejects a value that my schema accepts.
3. A value passes both the target and the residual schema exactly when it passes my schema.
4. If a translation is called exact, I have nothing left to check.
5. Nothing is weakened silently: each weakened place has a note, and a keyword that the package doesn't understand is refused.
