# Envelope Line Tracker

A library for the C program that runs a folding and stuffing machine. SPEC.md says what it's for,
and NOTES.md has the rules that it must keep.
