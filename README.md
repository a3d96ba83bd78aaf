# Is Next Door Sinking
A TCP server that collects survey heights around an excavation. SPEC.md says what it's for.
