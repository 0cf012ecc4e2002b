# Model Town Traffic

Simulates the battery cars of a model town. SPEC.md has the brief.
