# Wards That Drift Overnight

A boundary duel for the terminal, as SPEC.md describes.
