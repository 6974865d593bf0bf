# The Other Waiter's Glass

A race across an empty dining room, played in a terminal. SPEC.md has the brief.
