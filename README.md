# equipcode

Turns a donated computer's details into a short code for copying by hand, with check characters
that locate and repair a slip. It's a library for a program in C.
