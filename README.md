# Covering an Absent Teacher

A substitute job board for a school district, as an HTTP service. SPEC.md describes it.
