# Wagon lists into shunting moves

An HTTP service that turns a port's outbound train lists into a checked sequence of yard moves.
SPEC.md describes it, and NOTES.md has the rules that it keeps.
