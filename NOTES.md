# Notes

## Open questions about the spec
- **Which way do the screws go?** The spec doesn't say. A screw goes through the sheet's face, into
  an upright or a cleat, and gets a hole. One at `x` = 0 goes edgewise into the wall, and gets none.
- **What is the budget a share of?** Here it's the whole width × height rectangle, and the parts
  that have to be solid count against it.
- **Do the loads act together?** Here they do. The bracket isn't also optimized for each one alone.
- **Should a warning stop the run?** Here it doesn't: the files are written, and the exit code is 0.
- **Must a faster version give the same bracket?** Here it must, to within rounding. So the solver
  keeps its method, its starting guess and its tolerance, since changing those moves the outlines.
- **How firmly does a screw hold, for the sag?** Here it's a rigid disc that fills its hole, stays
  put and turns freely. A screw in a loose hole or in soft wood gives more than that.
- **Should the sag cover the rods?** Here it's the shelf's alone, even if only a rod is loaded. A rod
  may drop several times as far, and nothing says so.
- **What if a slot that's narrower than a cell touches the strip or a pad?** The cell has to be
  solid, so the optimizer takes the two sides as joined, and may design a bracket that leans across
  the slot. The cut and the sag respect the slot. Such a design could be refused instead.
- **Is loose scrap a piece?** Here it is, unless it's a speck, and so is a strip that no load is on.
  The maker then gets the warning and no sag. Leaving out all scrap would hide broken struts.
- **Should a gap that's narrower than the cutter get a warning?** Here it doesn't, since the design
  doesn't give the kerf.

## Rules that must always hold
1. The fast stiffness products give what a plain element-by-element sum gives, within rounding.
2. My bracket never uses more material than I said to keep.
3. It's solid around every screw and under the shelf, and stays inside the space that I gave it.
4. Every outline that I send to the cutter is closed.
5. I'm warned if the cut shape would fall into pieces.
6. I'm warned if it has a strut that's too thin to cut.
7. The sag that I'm told is that of the shape that I'll cut.
8. No run leaves me a new cut file without that bracket's warnings.

## Other rules that a user would notice
- Lengths are from 0.1 mm to 100 m, and weights from a gram to 1,000 tonnes. An unknown field is
  refused, so that a misspelling can't pass.
- A design is refused if a hole or an obstacle cuts into something else that has to be solid, if a
  hole's margin leaves the space, or if the solid parts alone are over budget.
- A grid is refused if its cells are over twice `hole_margin` or `shelf_strip`, or if all the screws
  fall on one of its nodes.
- The shelf runs the whole width. Screws are pins that don't resist turning, and the wall itself
  bears nothing.
- A screw that adds no stiffness may be left on a loose pad, which gets the warning about pieces.
- Solid parts are rounded out to whole cells, so they may come out up to a cell larger than asked.
- An obstacle may touch a pad or the strip, and the cut then follows the obstacle's edge. Elsewhere
  the cut keeps about a third of a cell away from it.
- A strut is too thin below 99% of `min_strut`. Corners, and stubs shorter than about 1.5 times
  `min_strut`, aren't struts, unless a screw goes into their edge.
- A loose speck that holds no screw, rod or strip is left out of the files, and isn't a piece. That's
  one with less area than a square of `min_strut`, or than a cell.
- A shape in pieces gets no estimate of sag.
- If any of the three files can't be written, none is made or changed, no stray file stays, and the
  exit code is 3. A new file that can't be taken back is named, and the warnings are printed.
- A run that's killed can't print its warnings, so preview.svg, which has them, is replaced first.
- Runs into one folder take turns, if its disk has locks. The design file is never overwritten.
- In the cut files, holes and openings come before the outer edge.
