# depth_aligner

A Stet package that lines up the readings of a well probe's sensors by true depth. SPEC.md says what it's for, and NOTES.md lists its rules.
