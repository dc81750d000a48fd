# tank-shell

Unrolls a cylindrical tank's wall into rings of plates, and turns each ring so that welds miss the pipe openings and each other.
