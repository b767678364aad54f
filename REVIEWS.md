# Reviews

## 2027-01-07, after `kerf` was added
One bug was found: a wrong refusal, which is rare. No run gave a wrong cut, a panic or lost data.

### What was tried
- About 1,600 random brackets, many with crowded obstacles or odd screws, each with a kerf and
  without. The real files were measured for the budget, the solid parts, the obstacles, the pieces,
  and each line's distance from the edge, both ways. Another 1,200 small ones with a wide kerf were
  run only to look for refusals.
- Struts were measured by separate code on the 1,200 or so that had no warning about them. Only
  stubs and corners were thin.
- About 380 sags were compared with a separately written solver's. None without a doubt was over 15%
  too low, but see question 3.
- Odd case names, tiny kerfs, broken JSON, spaces from 3 mm to 100 m, 238 obstacles, a million
  elements, and `max_sag` at both its limits. The slowest of these took 15 s.
- A design through a pipe or a link, a link, a pipe or a folder in an output's place, a full standard
  output, sixteen runs at once into one folder, and a kill during the save.

### Bug: with `max_sag`, a kerf is refused as over `keep_percent` when it's far under
```json
{"width": 100, "height": 70, "material": "aluminum", "thickness": 3, "keep_percent": 60,
 "max_sag": 0.17, "kerf": 2, "min_strut": 1.5, "shelf_strip": 3, "hole_margin": 3,
 "screws": [{"x": 6, "y": 9, "diameter": 4}, {"x": 6, "y": 64, "diameter": 4}],
 "shelf_loads": [{"kg": 200, "from": 0, "to": 100}]}
```

**The right answer** is the bracket that `"kerf": 0` gives, with its lines moved: `Lightest
keep_percent 42 meets max_sag`, then the Kerf line, and exit code 0. The ticket says that `kerf`
works with `max_sag`. README.md says that `keep_percent` is then a ceiling, and that a kerf is
refused if it would leave more than `keep_percent`. Even with its three small openings left solid,
this bracket is 42.2% of the space, and the maker allowed 60%.

**The program** writes nothing, and exits with 2:

    kerf is too wide for this bracket's gaps, and would leave more than keep_percent

It says the same with a `keep_percent` of 100, where that can't be true, so raising it doesn't help.
With no `max_sag`, it cuts the heavier 60% bracket. NOTES.md does say that a kerf which can't cut the
lightest bracket is refused. If the owner means that to cover this case, the message is still wrong.

### For the owner to decide
1. **Should there be a warning when the cutter leaves material?** This is the open question in
   NOTES.md. Take the bookshelf with a `keep_percent` of 60, a `kerf` of 2 and a 20 mm square
   obstacle at x = 60, y = 6. Its top corners keep fillets that reach 0.06 mm into it, or 0.28 mm at
   100,000 elements, so a square rail might not seat. Another design had an opening of 4.9 mm² left
   solid. Neither got a warning.
2. **May a killed run leave an old cut beside a new preview?** Run the bookshelf with a
   `keep_percent` of 6, which is in pieces. Run the real one into the same folder, and kill it as
   soon as preview.svg changes. The cut files are still those of the broken bracket, and the preview
   shows a sound one with no warning. README.md allows that, and the window is short.
3. **Is a sag that's 20% too high close enough?** Of about 380 brackets, many with screws close
   together, 44 were over 15% above the other solver's figure. Seven of the worst were solved again
   on 700,000 elements, and were still 10% to 24% above it. One is 100 x 400 mm of 3 mm mdf, with a
   `keep_percent` of 36, 8 mm screws at (7, 89.7) and (20, 89.7), 50 kg from 39 to 59, a strip and a
   margin of 3, and a `min_strut` of 1. It prints 0.963 mm with no doubt, against 0.81 mm with rigid
   screws. That errs on the safe side, but `max_sag` may then keep more material than it needs.
4. **Should `max_sag` limit a rise?** Take the bookshelf with screws at (12, 18) and (90, 18), 25 kg
   from 40 to 60, a 10 mm rod of 0.01 kg at (205, 18), a `keep_percent` of 40 and a `max_sag` of
   0.03. The rod rises 0.055 mm, and the bracket meets `max_sag`, as NOTES.md says it will.
5. **Should a linked design file work inside the output folder?** If it's a link to a file elsewhere,
   and `--out` is the folder that holds the link, the run stops with "access is denied". The same
   kind of link works with another `--out`.

## 2027-01-07, a second look at the same code
One more bug was found: `max_sag` can take minutes. No run gave a wrong cut, a wrong figure, a panic
or lost data. The bug above is still there.

### What was tried
- 5,000 designs in round numbers, with rods, cases, wall screws, and parts that just touch, at 500
  to 40,000 elements and 1 to 100 rounds. About 1,000 were accepted, and those with no kerf had
  their files measured. The solver never failed. One, cut in two by a slot, was stopped after a
  minute on one core, and took 5 s with the usual options.
- 1,678 figures from 707 of them, including each case's and 741 rods' drops, against a separately
  written solver on 70,000 elements. None without a doubt was over 12% too low or 30% too high.
  Errors were measured against at least the sag, or 0.01 mm.
- 100 of them on 1, 3, 4 and 16 cores, which gave the same bytes. In 504 ordinary brackets, more
  material never sagged more. The least `keep_percent` that a refusal names was accepted 400 times
  in 400.
- `--elements` and `min_strut` at both their limits, 1,000 rounds, a byte order mark, repeated and
  null fields, and paths with `..`, links or odd bytes.
- The time that `max_sag` takes with hooks, slots, recesses and point loads.
- The preview was only read as text, since this machine can't draw an SVG.

### Bug: `max_sag` takes seven minutes on a bookshelf with a recess under its strip
```json
{"width": 220, "height": 170, "material": "plywood", "thickness": 12, "keep_percent": 100,
 "max_sag": 2, "shelf_strip": 3,
 "screws": [{"x": 12, "y": 18, "diameter": 4.5}, {"x": 12, "y": 156, "diameter": 4.5}],
 "keep_clear": [{"shape": "box", "x": 30, "y": 3, "width": 100, "height": 20}],
 "load_cases": [
  {"name": "1", "shelf_loads": [{"kg": 1, "from": 60, "to": 100}]},
  {"name": "2", "shelf_loads": [{"kg": 2, "from": 60, "to": 100}]},
  {"name": "3", "shelf_loads": [{"kg": 3, "from": 60, "to": 100}]},
  {"name": "4", "shelf_loads": [{"kg": 4, "from": 60, "to": 100}]},
  {"name": "5", "shelf_loads": [{"kg": 5, "from": 60, "to": 100}]},
  {"name": "6", "shelf_loads": [{"kg": 6, "from": 60, "to": 100}]},
  {"name": "7", "shelf_loads": [{"kg": 7, "from": 60, "to": 100}]},
  {"name": "8", "shelf_loads": [{"kg": 8, "from": 60, "to": 100}]}]}
```

**The right answer** should come in about the 40 s that README.md gives for "trying all hundred with
eight cases". The options are the usual ones, and SPEC.md says that a grid of this size takes
seconds. Without the recess, and with a `max_sag` of 0.001, all hundred took 43 s here.

**The program** prints nothing for 414 s on four cores, and then warns that none serves. With the
cases in the opposite order it takes 112 s, and with no `max_sag` 4 s. All three give the same cut.

That's near the limits, but a smaller job is slow too. With a `keep_percent` of 60 and just three
cases of 25 kg, from 200 to 220, 0 to 220 and 80 to 100, it takes 74 s.

### For the owner to decide
6. **Should a doubt about a tiny sag rule out every bracket?** Add a case of 5 kg from 12 to 12,
   right above the screws, to samples/moving-books.json. Its sag is "about 0.002 mm ..., but it may
   be more", against a `max_sag` of 0.5. So none serves, as README.md says, and the maker gets the
   26% bracket and a warning. With that load at 0, 30 or 60, they get the 15% one.
7. **Should a light hook be joined on?** Give the bookshelf an 8 mm rod of 0.2 kg at (200, 150). The
   shape is in pieces with a `keep_percent` of 26, 40, 50 or 70, and has a thin strut at 60 or 80.
   The maker is warned, but README.md's advice to keep more material didn't help. Calling the hook
   1 kg did, from 50 up. Only the shelf gets weight added for shaping.
8. **Should a preview with no cases keep its labels apart?** On the bookshelf, 25 kg from 0 to 220
   and 24 kg from 100 to 120 get labels 0.3 mm apart, in letters 4.8 mm high. README.md says
   that labels don't meet only of a preview with cases.
