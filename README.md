# htn

A hierarchical task planner, as a Stet package. SPEC.md says what it's for.
