# Asteroid Night Planner

Plans a night of observing fast near-Earth asteroids. SPEC.md describes it.
