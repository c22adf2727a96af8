# modular
A Stet package that computes a graph's modular decomposition. SPEC.md describes it.
