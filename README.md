# lexrank

A Stet package that picks the passages that best represent one or more documents. SPEC.md says what it's for, and NOTES.md has its rules.
