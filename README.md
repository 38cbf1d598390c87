# pensions

A library for C programs that values promised pensions. SPEC.md says what it's for.
