# A puzzle file to copy from. Try: sushi show examples/triples.puzzle
task: Serve three tuna for every two rolls.
task: The rolls always come in pairs.
hint: This chef takes two plates at a time, and only looks at the first.

take: 2
belt: 100
steps: 1000

order: roll roll => tuna tuna tuna   # the starting plates, and the wanted ones
orders 2..12: RR*n => T*(3*n)        # an order for each n from 2 to 12
orders 5..6: R*(2^n) => T*(2^n/2*3)

solution: roll -> tuna*3
