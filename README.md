# The Appraiser's Street

A daily valuation game, served over HTTP. SPEC.md describes it, and NOTES.md lists its rules.
