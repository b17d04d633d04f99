// Conditional preference tables, in which the best value of one option depends on others.

pub module
