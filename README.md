# bracket
This command designs light, bone-like shelf brackets for cutting from flat sheet. You describe the
space, the screws, the loads and how much material to keep. It works out again and again how the
piece bends, and moves material to where it adds the most stiffness. You get outlines for a cutter,
a preview, and an estimate of how far the shelf will sag.

**The sag is an estimate, and not a load rating.** It takes the sheet to be equally stiff in every
direction and the screws to stay put, and knows nothing of breaking, buckling or creep.

## Making a bracket
From the top of this project, build the program and run it on one of the samples:

```sh
stet build -o tmp/bracket
tmp/bracket samples/bookshelf.json --out out/bookshelf
```

It prints a sketch of the bracket, with the wall on the left and the shelf on top, and a summary:

```
████████████████████████████████████████████████████████████████████████
████████▀▀▀▀▀▀▀▀▀▀████▀▀███▀▀▀▀▀▀▀▀▀▀▀██████████████████▀▀▀████████▀▀▀▀▀
 ██▀████          ▀███▄▄██▀            █████▀     ▀█████▄▄██████▀
 ███████            ██████             ████        █████████▀▀
 ███████             ████              ████      ▄████████▀
  ▀██████▄            ███              ███     ▄██████▀▀
    ▀██████▄▄         ███▄             ███▄ ▄▄█████▀▀
       ▀███████▄      ████            ▄██████████▀
          ▀███████▄▄  ████           ▄████████▀▀
             ▀█████████████         ▄███████▀
                ▀██████████▄       ▄██████▀
                  ▀▀██████████▄▄▄▄███████▀
                     ▀▀████████████████▀
                        ██████████████▀
                       █████████████▀
                     ▄████████████▀
                   ▄███████████▀▀
                 ▄███████████▀
              ▄███████████▀
            ▄██████████▀▀
          ▄██████████▀
       ▄██████████▀▀
     ▄██████████▀
    ██████████▀
  ▄████████▀
 ██▀████▀▀
  ▀██▀▀


Space     220 x 170 mm, as 114 x 88 elements
Material  26.0% kept, 79 g of 12 mm plywood
Sag       about 0.097 mm under 25 kg, 220 mm from the wall
Wrote     cut.svg, cut.dxf, preview.svg in out/bookshelf
```

Send cut.svg or cut.dxf to your cutter. Both are at full size in millimeters. Open preview.svg to
see the bracket on the wall, with its loads. To make your own bracket, copy a sample and change it.

## The design file
A design is a JSON file, and this one is samples/bookshelf.json. The other samples have a clothes
rod, a pipe to get around, and books that move. Lengths are in millimeters. `x` is the distance from
the wall, and `y` is the distance below the shelf.

```json
{
  "width": 220,
  "height": 170,
  "material": "plywood",
  "thickness": 12,
  "keep_percent": 26,
  "screws": [
    {"x": 12, "y": 18, "diameter": 4.5},
    {"x": 12, "y": 156, "diameter": 4.5}
  ],
  "shelf_loads": [{"kg": 25, "from": 0, "to": 220}]
}
```

A number in parentheses is what you get if you leave that field out.

| Field | Meaning |
|-|-|
| `width`, `height` | The space that the bracket may use. |
| `material`, `thickness` | The sheet: `plywood`, `mdf`, `acrylic`, `aluminum` or `steel`. |
| `keep_percent` | The most material to keep, as a share of width × height. |
| `screws` | Two or more, each with `x`, `y` and `diameter`. A screw goes through the sheet's face, into an upright or a cleat, and gets a hole. One at `x` = 0 goes edgewise into the wall, and gets no hole. |
| `shelf_loads` | Weights on this one bracket, each with `kg`, spread along the shelf between `from` and `to`. |
| `rod_loads` | Weights that hang in a hole, each with `kg`, `x`, `y` and `diameter`. There has to be a load of one kind or the other, here or in every case. |
| `load_cases` | Optional. Up to eight ways that the bracket may be loaded, one at a time. See [Loads that move](#loads-that-move). |
| `max_sag` | Optional, from 0.001 to 100,000. It asks for the lightest bracket that drops no further. See [The lightest bracket](#the-lightest-bracket). |
| `keep_clear` | Optional obstacles. `"shape": "circle"` has `x`, `y` and `diameter`. `"shape": "box"` has `x` and `y` for its top corner nearest the wall, `width` and `height`. |
| `min_strut` | The thinnest strut that you can cut (3). Raising it gives fewer, thicker struts. |
| `shelf_strip` | The depth that stays solid under the shelf (6). |
| `hole_margin` | The width that stays solid around each screw and rod (5). |
| `kerf` | The width of the cut, from 0 to 2 (0). See [The cutter's kerf](#the-cutters-kerf). |

If the shelf loads weigh less than a tenth of the rod loads, the bracket is shaped as though the
shortfall lay evenly along the shelf, which usually keeps the strip joined to the rest. Likewise,
it's shaped as though each rod weighed at least a tenth of the shelf loads together, and a tenth of
the heaviest rod, which usually keeps a light hook joined on. Both are worked out from the loads
that you gave, and all that's printed or drawn is for those.

## Reading the results
### The sag and the drops
The sag is how far the shelf's lowest point drops. A rod may drop several times as far, so each gets
a line of its own, with the average for the lower half of its hole. A minus sign means that it
rises. This line is for samples/closet-rod.json:

```
Rod       drops about 0.093 mm, at x = 255, y = 75
```

Where thin parts bend, or the grid's cells could reach across a gap, these figures are worked out on
a finer grid, of up to a million elements, which can add a few seconds. If that's still too coarse,
the figure is *doubted*, and its line ends with "but it may be more".

On about 1,300 random brackets, over 99 sags and drops in 100 came within 12% of the same method's
on 700,000 elements. The sags that didn't were of shelves that hardly moved, at under 0.002 mm. A
rod's drop was measured against the sag where that was larger.

### Warnings
A warning on standard error tells you if the shape would fall into pieces, if it has a strut that's
too thin, or if the cutter would leave material in an obstacle. The files are still written.

If the shape is in pieces, keep more material, or take out a screw that it had no use for. If a
strut is too thin, keep more material, or give it more room between obstacles. An obstacle that's
narrower than a cell may give a poor bracket, since the optimizer can take its two sides as joined.
The cut and the sag respect it. Raise `--elements`, or make it wider.

### The preview
preview.svg repeats the summary and the warnings, and circles any thin struts. If two loads' labels
would meet, the shelf's loads are stacked, and the rods' hang below the bracket.

## Loads that move
A bracket that's shaped for one placing of its loads can be flimsy under another. With `load_cases`,
one bracket is shaped for them all, each acting alone.

```json
"load_cases": [
  {"name": "books", "shelf_loads": [{"kg": 25, "from": 0, "to": 150}]},
  {"name": "coats", "rod_kg": [20]},
  {"name": "empty"}
]
```

The design's own `shelf_loads` and `rod_loads` are there in every case, and a case adds to them.
`rod_kg` has a weight or 0 for each rod, in order. Each case needs some weight on the bracket, and a
name of its own, of up to 40 characters and with no control character.

The shape aims for the least total, over the cases, of each weight times its drop. So a heavy case
counts for much more than a light one. Weight is added for shaping in each case separately, and
their order makes no difference to the cut. Each case adds about as much time as a run without any.

The summary gives each case's name and then its own Sag and Rod lines, with all the kilograms that
are on the bracket in that case. The preview has a panel for each, with its loads.

## The lightest bracket
With `max_sag`, `keep_percent` is a ceiling. The *candidates* are each whole percent below it, from
the least up, and then `keep_percent` itself. You get the first that *serves*: its `kerf` isn't
refused, it's in one piece with no thin strut, and every sag and rod's drop in every case, as
printed, is at most `max_sag` and isn't doubted. It's the very bracket that you'd get with that
`keep_percent`, the same options and no `max_sag`.

samples/moving-books.json is the bookshelf with three cases and a `max_sag` of 0.5:

```
Material  15.0% kept, 46 g of 12 mm plywood
Case      in the middle
Sag       about 0.143 mm under 25 kg, 82 mm from the wall
Case      spread out
Sag       about 0.336 mm under 25 kg, 167 mm from the wall
Case      at the tip
Sag       about 0.440 mm under 25 kg, 195 mm from the wall
Lightest  keep_percent 15 meets max_sag
```

If none serves, the run is as it would be without `max_sag`, and any bracket gets the last warning
`no bracket up to keep_percent is both sound and within max_sag`.

More material doesn't always do better, so no percent is skipped. Each candidate is shaped, and then
tried under the one case that's likeliest to rule it out. Only one that passes gets every case's
figures. These times are on four cores, and the cases' order hardly changes them:

| Search | Time |
|-|-|
| That sample | 6 s |
| All hundred, for the bookshelf with eight cases | 25 s |
| The same with a 3 mm strip over a 100 mm recess | 55 s, of which 35 s is shaping |
| That with three rods as well | 75 s |

Thin parts and rods are what cost more, since their figures need the finest grid. So the limit is a
hundred shapings with one case's figures each, and a whole run more whenever another case takes over
as the one at fault. More elements or rounds take longer. Under 100,000 `--elements`, four
candidates are tried at once, which can take 330 MB.

## The cutter's kerf
A cutter follows the middle of each line, and takes a strip of the sheet with it. Give that strip's
width as `kerf`, and every line in cut.svg and cut.dxf moves half of it into the scrap, to within
0.01 mm. The outer edge grows and rounds its corners, the openings shrink, and each hole's diameter
is less by the kerf. Turn off any kerf allowance in the cutter's own software, or it counts twice.

The bracket keeps its coordinates and its order of cutting, and the page of cut.svg grows by half a
kerf on each side. The sketch, the preview, the figures and the warnings about pieces and struts
still describe the bracket itself. The summary and the preview get one more line:

```
Kerf      0.2 mm allowed for in the cut files
```

The lines stay out of any place where the cutter doesn't fit. So a sharp inside corner keeps a small
fillet, and a pinhole or a gap that's narrower than the cutter stays solid. The kerf is refused if
that would leave more than `keep_percent`, or some of an obstacle that's narrower than the cutter.
It's also refused if it's as wide as a screw's or a rod's hole.

Otherwise, each obstacle that the material reaches over 0.01 mm into gets a warning, with a place to
file. That doesn't keep a bracket from serving `max_sag`.

```
bracket: warning: the cutter leaves material in keep_clear[0], at x = 60, y = 6
```

## Options, time and exit codes
`--elements` (10,000) sets how fine the grid is, and `--rounds` (60) how often the material moves.
On four cores of a recent Xeon that takes 0.05 s and 6 MB, 250,000 elements take 0.7 s and 35 MB,
and a million take 3 s and 120 MB. To use fewer cores, set `STET_CORES`. The files are the same on
any number of them.

| Exit code | Meaning |
|-|-|
| 0 | The files were written, even if there were warnings. |
| 1 | The solver failed. |
| 2 | The design or an option can't be used. |
| 3 | A file or the summary couldn't be written. |
| 141 | The summary went to a closed pipe. The warnings are still printed. |

If one of the three files can't be written, none is made or changed. Should the disk fail so badly
that a new file can't be taken back, it's named, and the warnings are printed. A run that's killed
may leave some files new and some old, but a new cut always has its own preview.svg, with its
warnings.

## What's proved and what's tested
The compiler proves some rules for every input. The proofs cover single steps of a run, and mostly
of one that succeeds. So it's only tested that good designs are accepted, that your design is read
rightly and passed from step to step, and that the results are printed and written as they were
worked out. Nothing has been compared with a real bracket.

### The budget and the solid parts
The solid parts are the strip under the shelf, and a pad around each screw and rod.
- **Proved:** The optimized grid holds no more than `keep_percent` of a full grid. Every screw and
  rod has a pad with the whole margin. A cell that overlaps the strip or a pad is full, unless it's
  wholly in a rod's hole, and any other cell that overlaps an obstacle is empty.
- **Checked on every run:** The bracket's area is within the budget, and it's inside the space. The
  strip and the pads are material and the obstacles aren't, to within 0.0002 mm. It's proved that no
  bracket is made without passing these checks. They're of the bracket itself, before the files
  round each point to 0.001 mm, and a cutter leaves more where it doesn't fit.
- **Only tested:** Those checks are only tested, and so is working out which cells overlap a pad, an
  obstacle or a hole. The grid and the outlines are measured against generated designs whose parts
  touch or nearly do. So are the real files, for the samples and over a hundred crowded designs.

### Closed outlines
- **Proved:** Tracing the smoothed shape always ends. It misses no edge, and each outline comes back
  to its start without a jump.
- **Checked on every run:** Each traced point that lies between two samples of the smoothed shape
  has one inside and one outside.
- **Only tested:** Placing the outlines' points, cutting out obstacles and moving the lines for a
  kerf are only tested. Scripts check that every line in the real files is closed.

### Warnings and saving
- **Proved:** If several pieces, a thin strut or material left in an obstacle were found, the list
  of warnings says so. The search for thin struts is given the final shape. Once the files are
  saved, the step that prints the warnings is always reached, unless the run panics or is stopped.
- **Only tested:** Finding those faults is only tested. Pieces are counted in the real files. A
  gauge that's good to about 0.5 mm wears away the edges of finished brackets, and wherever that
  breaks one, a strut has to be reported as thin. The gauge ignores stubs, so necks to a wall
  screw's pad are tested apart. Points just inside generated obstacles are measured against the
  cutter's lines. Any that's left needs a warning, and each warning's place has to be left.
- **Only tested:** A save is tried on a simulated disk, where each call fails in turn, the disk goes
  on failing, the run is killed or loses power, and a second run starts meanwhile.

### The sag and the drops
- **Proved:** The estimate is given the final shape. A case's estimate is given the design's loads
  plus that case's.
- **Only tested:** The figures are only tested, and so is that no other case's weight, and none
  that's added for shaping, gets into them. The solver's answers balance the forces. Arms from half
  a cell deep sag as beam theory says. Finished brackets, slotted plates, slender struts, rods and
  cases move as a far finer model says. That's to within 10%, or 15% for an arm with a load at its
  tip. The finer model makes the same assumptions about the sheet and the screws.

### The lightest bracket
- **Proved:** A bracket that's called the lightest serves, going by the pieces, struts and figures
  that were found, and its kerf isn't refused. No smaller candidate serves, and the search gives a
  candidate the same bracket as making it alone would. If none is called the lightest, no candidate
  serves, and either the last warning says so, or no bracket is made.
- **Only tested:** Rounding a figure as it's printed is only tested, and so is that a candidate is
  your design with nothing changed but `keep_percent` and `max_sag`. The choice is compared with
  that of a maker who tries each `keep_percent` and reads what's printed. A search is timed, and has
  to cost about one case's figures for each candidate.

### The kerf
- **Proved:** Each hole's cut has the hole's center, and its diameter less the kerf. With a kerf of
  0, the step that moves the lines is skipped.
- **Checked on every run:** With a kerf, no part of a line is nearer to the bracket's outlines than
  half of it, and the ends and the middle of each segment are no further, both to within 0.009 mm.
  It's proved that no cuts are made without passing this check.
- **Only tested:** It's only tested that the right screws and rods get a hole, that the lines are on
  the scrap's side, that none is missing, and that a kerf of 0 changes nothing in the files or the
  summary. The same goes for refusing a kerf that would leave too much material, or a narrow
  obstacle uncut. Moved lines are measured against plain distances, on generated shapes and in the
  real files.

### The shape, the fast code and the preview
These are all only tested.
- The result is stiffer than a heavier diagonal brace.
- Stiffness products agree with a textbook element-by-element version to 1e-13, on random sheets.
- The fast solver, updates, smoothing and search for thin struts agree with plain versions, on the
  samples and on generated input. The files are compared on different numbers of cores.
- A bracket for rods has the cut that the plain version makes with the weight for shaping added by
  hand. Of 120 ordinary brackets with a light hook, at most 2 have a warning.
- A bracket for cases has the cut that the plain version makes from each case's loads written
  plainly. One case gives the same cut as those, and the cases' order changes nothing.
- No two of the preview's labels meet, going by an estimate of their widths.

## For programmers
SPEC.md is the owner's brief, and NOTES.md has the rules that must always hold. Before a change
lands, it has to pass these, which take about five minutes:

```sh
stet prove --thorough
stet test --thorough --scripts
```

While you work, `stet test` is much quicker. Leave out `--scripts` there, since without `--thorough`
the scripts get an unoptimized build, and are very slow. To run one, name a build for it, as in
`PROGRAM=tmp/bracket test/kerf.py`.

### How it works
The sheet is a grid of plane-stress elements, solved by conjugate gradients with a multigrid
preconditioner. Stiffness products (src/sheet.stet) and material updates (src/update.stet) run
in vector instructions along the grid's rows. The optimizer judges stiffness on a thinned copy of
the piece and cost on a fattened one, which discourages hairlines and pinholes. The result is
blurred and traced, and any obstacle that crowds a solid part is cut out of it exactly. The warnings
and the drops are worked out from those final outlines. Only then does src/offset.stet move them by
half a kerf, for the cut files.

For speed, each core takes a band of rows, and does as many steps as it can on each row while that's
in its cache. src/plain/ has the same method written plainly, for the tests to compare with. The two
differ only by rounding. That can move a last digit in the files, or more in a design that's
sensitive to any rounding, such as a very slender one or one in pieces. `bench/session.py OLD NEW`
times two builds on a maker's working session, and compares what they write.

Start reading at src/bracket.stet, which calls each step in turn.

| Step | Where it is in src/ |
|-|-|
| Reading the design, and saving the files | main.stet, design.stet |
| Laying the grid, and adding weight for shaping | layout.stet, shaping.stet |
| Moving material | optimize.stet, solver.stet |
| Tracing the shape, and finding thin struts | shape.stet, struts.stet |
| Estimating the sag | sag.stet |
| Moving the lines for a kerf | kerf.stet |
| Searching for the lightest bracket | lightest.stet |
| Drawing the results | cut_files.stet, sketch.stet, preview/ |

### Where a test belongs
A module's tests are beside it, in a .tests file. They share the designs in src/fixtures.tests and
src/drawn.tests, and the shapes in src/plates.tests. A case that needs the built program at full
size goes in a script in test/:

| A case about | Goes in |
|-|-|
| A design with a `kerf` | kerf.py |
| Any other design with a `max_sag` | lightest.py |
| Any other design with `load_cases` | load_cases.py |
| Any other design's summary | summaries.py |
| A figure whose true value is known | known_sags.py |

The other scripts each say at the top what they check. Those in Python run the program through
program.py, and share designs.py, checks.py and measure.py. test/same_files.sh only notices that
three samples' files have changed, and no rule rests on it. slow/recess.py times a long search, and
is run by hand.
