# sandfall
A package that gives games destructible worlds of sand, water, oil and fire. It's being built, and
NOTES.md lists the rules that it has to keep.
