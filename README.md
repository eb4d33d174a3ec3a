# lattice
Carries bits as points of dense lattices, and removes noise by finding the nearest point in integer arithmetic.
