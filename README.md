# Pilot callout dispatcher

Offers arriving ships to harbor pilots in turn. SPEC.md describes it, and NOTES.md has its rules.
