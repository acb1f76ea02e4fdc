# Home theater wiring plan

An HTTP service where an owner and installers edit one wiring plan, and see what each change would
break. SPEC.md has the brief.
