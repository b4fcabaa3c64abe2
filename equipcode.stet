// Turns a donated computer's details into a short code for copying by hand, and reads such a code
// back, repairing a slip.
