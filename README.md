# Shedding Block Registry

A TCP server that holds the authoritative map of feeders to load-shedding blocks. SPEC.md says what
it's for.
