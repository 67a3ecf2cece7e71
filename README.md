# pairnet

Chooses which satellite radar dates to compare as new images arrive, and reports how the ground has
moved. SPEC.md describes it.
