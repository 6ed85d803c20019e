// A hierarchical task planner.

pub module
