# Dots Dance Into Factors

Counts upward with dots that regroup into nested rings of prime factors.
