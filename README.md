# Study consent and withdrawal

An HTTP service that follows each volunteer's consent through recordings, derived datasets and
shared copies. SPEC.md describes it, and NOTES.md has its rules.
