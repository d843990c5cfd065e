# marker

A parallel mark-and-sweep collector for a simulated heap. SPEC.md says what it has to do.
