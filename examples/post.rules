# Post's tag system, for a handful of 3. Try it on TRR*n. Nobody knows if it always stops or loops.
R -> RR
T -> TTRT
