# Case Number Sieve

Finds a firm's case numbers in scanned legal notices. SPEC.md describes it, and NOTES.md has its rules.
