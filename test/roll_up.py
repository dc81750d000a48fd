#!/usr/bin/env python3
"""Rolls up many tanks from their drawings, with and without a trim allowance, and measures them."""
from tanks import clustered, fermenter, odd, scattered
from workshop import build, check_trimming

# They all share one folder, so a drawing that's left over from one tank spoils the next.
check_trimming("fermenter", fermenter(), 40)
check_trimming("keg", scattered(450, 900, 1), 5)
check_trimming("vat", scattered(3100, 6000, 12), 25)
build(scattered(100_000, 100_000, 200))  # slow/trim_largest.py gives this one an allowance.
for seed in range(150):
    check_trimming(f"odd-{seed}", odd(seed), [1, 20, 200][seed % 3])
for seed in range(30):
    check_trimming(f"clustered-{seed}", clustered(seed), 20)
