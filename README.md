# The Management Replies

Answer a shabby resort's reviews on a pretend website. SPEC.md has the brief.
