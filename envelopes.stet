// Follows printed sheets through a folding and stuffing machine. The C program that runs the
// machine reports what its sensors see, and does what the answers say.
