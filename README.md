# Bands Left in the Kit

An HTTP service that accounts for a bird station's numbered leg bands. SPEC.md describes it.
