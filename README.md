# The Misprinted Parrot

An alignment puzzle for the terminal. SPEC.md describes it.
