# Notes

## Open questions about the spec
- **Which way do the screws go?** The spec doesn't say. A screw goes through the sheet's face, into
  an upright or a cleat, and gets a hole. One at `x` = 0 goes edgewise into the wall, and gets none.
- **What is the budget a share of?** Here it's the whole width × height rectangle, and the parts
  that have to be solid count against it.
- **Do the loads act together?** Here they do. The bracket isn't also optimized for each one alone.
- **Should a warning stop the run?** Here it doesn't: the files are written, and the exit code is 0.

## Rules that must always hold
1. The fast stiffness products give what a plain element-by-element sum gives, within rounding.
2. My bracket never uses more material than I said to keep.
3. It's solid around every screw and under the shelf, and stays inside the space that I gave it.
4. Every outline that I send to the cutter is closed.
5. I'm warned if the cut shape would fall into pieces.
6. I'm warned if it has a strut that's too thin to cut.
7. The sag that I'm told is that of the shape that I'll cut.
