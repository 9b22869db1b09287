# Placing village health posts

A planning server that speaks lines of JSON over TCP. SPEC.md says what it's for.
