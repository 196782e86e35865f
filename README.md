# gap_buffer
A gap buffer for any element type that applies many scattered edits in one sweep. SPEC.md describes it.
