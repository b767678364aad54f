# bracket
Designs light, bone-like shelf brackets for cutting from flat sheet. You give it the space, the
screws, the loads and how much material to keep. It works out again and again how the piece bends,
and moves material to where it adds the most stiffness.

```
$ stet build -o tmp/bracket
$ tmp/bracket samples/bookshelf.json --out out/bookshelf
████████████████████████████████████████████████████████████████████████
████████▀▀▀▀▀▀▀▀▀▀████▀▀███▀▀▀▀▀▀▀▀▀▀▀██████████████████▀▀▀████████▀▀▀▀▀
 ██▀████          ▀███▄▄██▀            █████▀     ▀█████▄▄██████▀
 ███████            ██████             ████        █████████▀▀
 ███████             ████              ████      ▄████████▀
  ▀██████▄            ███              ███     ▄██████▀▀
    ▀██████▄▄         ███▄             ███▄ ▄▄█████▀▀
       ▀███████▄      ████            ▄██████████▀
          ▀███████▄▄  ████           ▄████████▀▀
             ▀█████████████         ▄███████▀
                ▀██████████▄       ▄██████▀
                  ▀▀██████████▄▄▄▄███████▀
                     ▀▀████████████████▀
                        ██████████████▀
                       █████████████▀
                     ▄████████████▀
                   ▄███████████▀▀
                 ▄███████████▀
              ▄███████████▀
            ▄██████████▀▀
          ▄██████████▀
       ▄██████████▀▀
     ▄██████████▀
    ██████████▀
  ▄████████▀
 ██▀████▀▀
  ▀██▀▀

Space     220 x 170 mm, as 114 x 88 elements
Material  26.0% kept, 79 g of 12 mm plywood
Sag       about 0.097 mm under 25 kg, 220 mm from the wall
Wrote     cut.svg, cut.dxf, preview.svg in out/bookshelf
```

cut.svg and cut.dxf are at full size in millimeters, with no allowance for the kerf. preview.svg
shows the bracket on the wall, with its loads, and circles any thin struts. A warning on standard
error tells you if the shape would fall into pieces or has a strut that's too thin.

The sag is how far the shelf's lowest point drops. A rod may drop several times as far, so each gets
a line of its own, with the average for the lower half of its hole. A minus sign means that it
rises.

```
Rod       drops about 0.093 mm, at x = 255, y = 75
```

**These are estimates, and not a load rating.** They take the sheet to be equally stiff in every
direction and the screws to stay put, and know nothing of breaking, buckling or creep. Where thin
parts bend, or cells could reach across a gap, they're worked out on a finer grid, of up to a
million elements, which can add a few seconds. If that's still too coarse, the line ends with "but
it may be more".

On about 1,300 random brackets, over 99 sags and drops in 100 came within 12% of the same method's
on 700,000 elements. The sags that didn't were of shelves that hardly moved, at under 0.002 mm. A
rod's drop was measured against the sag where that was larger.

`--elements` (10,000) sets how fine the grid is, and `--rounds` (60) how often the material moves.
On four cores of a recent Xeon that takes 0.05 s and 6 MB, 250,000 elements take 0.7 s and 35 MB,
and a million take 3 s and 120 MB. To use fewer cores, set `STET_CORES`. The files are the same on
any number of them.

The exit code is 0 if the files were written, even with warnings, 1 if the solver failed, 2 for a
design or an option that can't be used, and 3 if a file or the summary couldn't be written. A closed
pipe gives 141, after the warnings.

If one of the three files can't be written, none is made or changed. Should the disk fail so badly
that a new file can't be taken back, it's named, and the warnings are printed. A run that's killed
may leave some files new and some old, but a new cut always has its own preview.svg, with its
warnings.

## The design file
Lengths are in millimeters. `x` is the distance from the wall, and `y` the distance below the shelf.
This is samples/bookshelf.json. The other samples have a clothes rod, and a pipe to get around.

```json
{
  "width": 220,
  "height": 170,
  "material": "plywood",
  "thickness": 12,
  "keep_percent": 26,
  "screws": [
    {"x": 12, "y": 18, "diameter": 4.5},
    {"x": 12, "y": 156, "diameter": 4.5}
  ],
  "shelf_loads": [{"kg": 25, "from": 0, "to": 220}]
}
```

| Field | Meaning |
|-|-|
| `width`, `height` | The space that the bracket may use. |
| `material`, `thickness` | The sheet: `plywood`, `mdf`, `acrylic`, `aluminum` or `steel`. |
| `keep_percent` | The most material to keep, as a share of width × height. |
| `screws` | Two or more, each with `x`, `y` and `diameter`. One at `x` = 0 goes edgewise into the wall, and gets no hole. |
| `shelf_loads` | Weights on this one bracket, each with `kg`, spread along the shelf between `from` and `to`. |
| `rod_loads` | Weights that hang in a hole, each with `kg`, `x`, `y` and `diameter`. There has to be a load of one kind or the other. |
| `keep_clear` | Optional obstacles. `"shape": "circle"` has `x`, `y` and `diameter`. `"shape": "box"` has `x` and `y` for its top corner nearest the wall, `width` and `height`. |
| `min_strut` | The thinnest strut that you can cut (3). Raising it gives fewer, thicker struts. |
| `shelf_strip` | The depth that stays solid under the shelf (6). |
| `hole_margin` | The width that stays solid around each screw and rod (5). |

If the shelf loads weigh less than a tenth of the rod loads, the bracket is shaped as though the
shortfall lay evenly along the shelf, which usually keeps the strip joined to the rest. All that's
printed or drawn is for the loads that you gave.

If the shape is in pieces, keep more material, or take out a screw that it had no use for. If a
strut is too thin, keep more material, or give it more room between obstacles. An obstacle that's
narrower than a cell may give a poor bracket, since the optimizer can take its two sides as joined.
The cut and the sag respect it. Raise `--elements`, or make it wider.

## How it works
The sheet is a grid of plane-stress elements, solved by conjugate gradients with a multigrid
preconditioner. Stiffness products (src/sheet.stet) and material updates (src/update.stet) run
in vector instructions along the grid's rows. The optimizer judges stiffness on a thinned copy of
the piece and cost on a fattened one, which discourages hairlines and pinholes. The result is
blurred and traced, and any obstacle that crowds a solid part is cut out of it exactly. The warnings
and the drops are worked out from those final outlines.

For speed, each core takes a band of rows, and does as many steps as it can on each row while that's
in its cache. src/plain/ has the same method written plainly, for the tests to compare with. The two
differ only by rounding. That can move a last digit in the files, or more in a design that's
sensitive to any rounding, such as a very slender one or one in pieces. `bench/session.py OLD NEW`
times two builds on a maker's working session, and compares what they write.

## What's proved and what's tested
The numbers are those of the rules in NOTES.md. The proofs say nothing about a run that fails, so
it's only tested that good designs are accepted.

**Proved:**
- (2) The optimized grid holds no more than `keep_percent` of a full grid.
- (3) In that grid, a cell that overlaps the strip or a pad is full, unless it's wholly in a rod's
  hole. Any other cell that overlaps an obstacle is empty. Every screw and rod has a pad with the
  whole margin. The arithmetic that gives a cell its place, and says whether it overlaps a pad or an
  obstacle or is in a hole, is only tested.
- (4) Tracing always ends. Each outline follows the edge of the samples that are marked as inside,
  without a jump, and is back at its start. Every place where that edge passes above a sample is on
  some outline. Turning the steps into points, cutting out obstacles and writing the files are only
  tested.
- (5, 6) If several pieces or a thin strut were found, the list of warnings says so. Finding them
  and printing the list are only tested.
- (6, 7) The search for thin struts is given the final shape. So is the estimate of the sag and the
  drops, with the maker's own design. Their answers are only tested, and so is that the weight
  that's added for shaping stays out of them.
- (8) Once the files are saved, the step that prints the warnings is always reached, unless the run
  panics or is stopped. What it prints, and what happens when a save fails, are only tested.

**Checked on every run:**
- (2, 3) The outlines' area is within the budget. They're inside the space, and no segment goes more
  than 0.0002 mm into the strip, a pad or an obstacle. The strip and the pads are material, and the
  obstacles aren't. It's proved that no bracket is made without passing these checks, and the checks
  themselves are tested. They come before the files round each point to 0.001 mm.
- (4) The bits that mark samples as inside agree with the values that place the edge, at both
  samples beside each point that's placed between two. Tests compare them at every sample.

**Only tested:**
- (1) Stiffness products agree with a textbook element-by-element version to 1e-13, on random
  sheets.
- (2, 3) The grid and the outlines are measured against generated designs, with pads and obstacles
  that touch or nearly do, on grids of many sizes.
- (2 to 5) test/cut_files.py and test/crowded.py measure the real files along every cut, and count
  their pieces, for the samples and for over a hundred crowded designs.
- (6) A gauge wears away the edges of finished brackets. Wherever that breaks one, the search has to
  report a strut as thin, and its thinnest has to be real. The gauge is good to about 0.5 mm. It
  ignores stubs, so necks of known width to a wall screw's pad are tested apart.
- (7) The solver's answers balance the forces. Arms from half a cell deep sag as beam theory says,
  under a tip load, a spread load and a rod, and finished brackets and slotted plates sag as a far
  finer model says, and so do slender struts. That's to within 10%, or 15% for the tip load. Rods'
  drops are held to that model too, and test/known_sags.py has brackets whose figures were once far
  off. The finer model makes the same assumptions about the sheet and the screws, and nothing has
  been compared with a real bracket.
- (8) On a simulated disk, each call fails in turn, the disk goes on failing, the run is killed or
  loses power, and a second run starts meanwhile.
- A bracket for rods has the cut that the plain version makes with the shortfall added by hand.
- The fast solver, updates, smoothing and search for thin struts agree with src/plain/, on the
  samples and on generated input. test/any_cores.sh compares the files on different numbers of
  cores.
- The result is stiffer than a heavier diagonal brace.

test/same_files.sh only notices that the samples' files have changed. No rule rests on it.
