# Dividing the Dirty Work

An HTTP service that shares a festival's cleanup among crews, from their sealed opinions of how bad
each job is. SPEC.md is the brief, and NOTES.md has the rules.
