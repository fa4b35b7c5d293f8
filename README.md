# skewbox
Geometry in a slanted box that repeats forever. SPEC.md says what it's for.
