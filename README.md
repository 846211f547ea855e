# kagaj

Checks whether an office's procedures can be completed. SPEC.md describes it.
