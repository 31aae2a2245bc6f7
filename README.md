# Oats for the Canyon

A route game for rival mail carriers, served over TCP. SPEC.md describes it.
