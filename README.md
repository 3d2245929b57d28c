# Parallel Speedup Plots

`speedup` charts students' timing runs against processor count. SPEC.md describes it.
