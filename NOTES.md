# Notes

## Rules that must always hold
1. The fast stiffness products give what a plain element-by-element sum gives, within rounding.
2. My bracket never uses more material than I said to keep.
3. It's solid around every screw and under the shelf, and stays inside the space that I gave it.
4. Every outline that I send to the cutter is closed.
5. I'm warned if the cut shape would fall into pieces, or has a strut that's too thin to cut, and no
   run leaves me a new cut file without that bracket's warnings.
6. The sag and each rod's drop are those of the shape that I'll cut, under the loads that I gave.
   Each case's are under that case's weights and no others. Weight that's added for shaping never
   gets into a figure or a drawing.
7. With `max_sag`, I get the lightest bracket that serves and that my cutter can cut, so no smaller
   candidate serves. If there's none, I'm warned or refused.
8. A cutter as wide as `kerf`, following the lines, leaves my bracket at its true size, apart from
   the fillets, gaps and pinholes that it can't reach.
9. What the cutter leaves stays out of my obstacles, or I'm warned or refused.

## Other rules that a user would notice
These are the ones that neither SPEC.md nor README.md gives.

### The design
- Lengths are from 0.1 mm to 100 m, and weights from a gram to 1,000 tonnes. An unknown field is
  refused, so that a misspelling can't pass.
- A design is refused if a hole or an obstacle cuts into something else that has to be solid, if a
  hole's margin leaves the space, or if the solid parts alone are over budget.
- A grid is refused if its cells are over twice `hole_margin` or `shelf_strip`, or if all the screws
  fall on one of its nodes.

### Cases
- A rod's own weight and a case's `rod_kg` each have a weight's limits. Their sum may be more.
- A name's characters are Unicode code points, and control characters are U+0000 to U+001F and
  U+007F to U+009F. Names are compared exactly, so `Books` and `books` are two. A name of only
  Unicode spaces or zero-width characters is blank.
- A ninth case is refused as `load_cases[8]`. If there's a rod, an empty `rod_kg` is refused too.
- For shaping, a rod is light or not by its own weight plus the case's `rod_kg`. A case counts for
  all its weight, with what's added to its shelf and its rods.
- Under a case's name, the preview shows all that's on the bracket, with the design's own loads,
  even if the shape is in pieces.

### The shape
- The solid parts count against the budget. They're rounded out to whole cells, so they may come out
  up to a cell larger than asked.
- An obstacle may touch a pad or the strip, and the cut then follows the obstacle's edge. Elsewhere
  the cut keeps about a third of a cell away from it.
- A strut is too thin below 99% of `min_strut`. Corners, and stubs shorter than about 1.5 times
  `min_strut`, aren't struts, unless a screw goes into their edge.
- A loose speck that holds no screw, rod or strip is left out of the files, and isn't a piece.
  That's one with less area than a square of `min_strut`, or than a cell. Any larger loose scrap is
  a piece, and so is an unused screw's loose pad, or a loose strip that no load is on.

### The sag and the drops
- The shelf runs the whole width. Screws are pins that don't resist turning, and the wall itself
  bears nothing. For the sag, a screw is a rigid disc that fills its hole.
- A shape in pieces gets no estimate of sag, and no rod's drop.
- A sag that's under a twentieth of the loads' average drop is only accurate against that twentieth.
- No figure is ever printed as -0.000.

### The lightest bracket
- A rod that rises has a drop below 0, so it's within any `max_sag`, unless it's doubted.
- A smaller candidate may serve even if `keep_percent` itself is refused or can't be solved.
- What the cutter leaves is judged against each candidate's own percent.

### The kerf
- A gap that stays solid because it's narrower than the cutter gets no warning of its own.
- A `kerf` is refused unless every hole is over 0.001 mm wider.
- To refuse a `kerf`, what the cutter leaves is judged with 0.01 mm taken off every edge. An
  obstacle counts as narrower than the cutter unless it's at least 0.01 mm wider.
- How far material reaches into an obstacle is measured from the obstacle's nearest edge, to about
  0.001 mm. The warning gives the deepest place.

### The files
- In the cut files, holes and openings come before the outer edge. So does the line around a space
  whose way out is too narrow for the cutter. Pieces that it can't part share one line.
- A save that fails leaves no stray file, unless it names it.
- Runs into one folder take turns, if its disk has locks. The design file is never overwritten.
