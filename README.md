# actorgc

A garbage collector for message-passing actors. SPEC.md describes it, and NOTES.md lists its rules.
