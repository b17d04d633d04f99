# preferences

A Stet package for conditional preference tables, in which the best value of one option depends on
the values of others.
