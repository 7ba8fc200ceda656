# level

Adjusts a leveling network on several threads, with no shared rounds. SPEC.md describes it.
