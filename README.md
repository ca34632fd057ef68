# Stoves That Get Used

A design game, served over HTTP, in which invented households try players' cookstoves. SPEC.md has the brief, and NOTES.md has the rules.
