# Above Threshold Query Gate

A sparse vector gate, which answers "is this count over the threshold?" within a privacy budget.
SPEC.md describes it, and NOTES.md lists its rules.
