# notices
A Stet package that manages a stack of passing on-screen notices. SPEC.md describes it.
