# sections
A Stet package that splits a sequence of passages or feature vectors into nested sections, where the subject changes. SPEC.md describes it, and NOTES.md lists its rules.
