# Where the Dust Goes

A workplace air game, played over HTTP. SPEC.md has the brief, and NOTES.md has the rules.
