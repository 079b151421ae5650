# clamped

An array of integers in which whole ranges can be capped, floored, shifted or assigned, while their
exact totals stay available.
