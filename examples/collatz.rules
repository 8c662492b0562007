# De Mol's tag system, for a handful of 2. A row of n avocados becomes n/2 if n is even, and
# (3n + 1)/2 if it's odd, again and again, until one is left.
avocado -> bonito crab
bonito  -> avocado
crab    -> avocado*3
