# Proof of Address Letters

An HTTP service that grants residents a credential for their address through mailed codes. SPEC.md is the brief, and NOTES.md has the rules.
