# Reviews

## 2027-01-07, after `kerf` was added
One bug was found: a wrong refusal, which is rare. No run gave a wrong cut, a panic or lost data.

### What was tried
- About 1,600 random brackets, many with crowded obstacles or odd screws, each with a kerf and
  without. The real files were measured for the budget, the solid parts, the obstacles, the pieces,
  and each line's distance from the edge, both ways. Another 1,200 small ones with a wide kerf were
  run only to look for refusals.
- Struts were measured by separate code on the 1,200 or so that had no warning about them. Only
  stubs and corners were thin.
- About 380 sags were compared with a separately written solver's. None without a doubt was over 15%
  too low, but see question 3.
- Odd case names, tiny kerfs, broken JSON, spaces from 3 mm to 100 m, 238 obstacles, a million
  elements, and `max_sag` at both its limits. The slowest of these took 15 s.
- A design through a pipe or a link, a link, a pipe or a folder in an output's place, a full standard
  output, sixteen runs at once into one folder, and a kill during the save.

### Bug: with `max_sag`, a kerf is refused as over `keep_percent` when it's far under
```json
{"width": 100, "height": 70, "material": "aluminum", "thickness": 3, "keep_percent": 60,
 "max_sag": 0.17, "kerf": 2, "min_strut": 1.5, "shelf_strip": 3, "hole_margin": 3,
 "screws": [{"x": 6, "y": 9, "diameter": 4}, {"x": 6, "y": 64, "diameter": 4}],
 "shelf_loads": [{"kg": 200, "from": 0, "to": 100}]}
```

**The right answer** is the bracket that `"kerf": 0` gives, with its lines moved: `Lightest
keep_percent 42 meets max_sag`, then the Kerf line, and exit code 0. The ticket says that `kerf`
works with `max_sag`. README.md says that `keep_percent` is then a ceiling, and that a kerf is
refused if it would leave more than `keep_percent`. Even with its three small openings left solid,
this bracket is 42.2% of the space, and the maker allowed 60%.

**The program** writes nothing, and exits with 2:

    kerf is too wide for this bracket's gaps, and would leave more than keep_percent

It says the same with a `keep_percent` of 100, where that can't be true, so raising it doesn't help.
With no `max_sag`, it cuts the heavier 60% bracket. NOTES.md does say that a kerf which can't cut the
lightest bracket is refused. If the owner means that to cover this case, the message is still wrong.

### For the owner to decide
1. **Should there be a warning when the cutter leaves material?** This is the open question in
   NOTES.md. Take the bookshelf with a `keep_percent` of 60, a `kerf` of 2 and a 20 mm square
   obstacle at x = 60, y = 6. Its top corners keep fillets that reach 0.06 mm into it, or 0.28 mm at
   100,000 elements, so a square rail might not seat. Another design had an opening of 4.9 mm² left
   solid. Neither got a warning.
2. **May a killed run leave an old cut beside a new preview?** Run the bookshelf with a
   `keep_percent` of 6, which is in pieces. Run the real one into the same folder, and kill it as
   soon as preview.svg changes. The cut files are still those of the broken bracket, and the preview
   shows a sound one with no warning. README.md allows that, and the window is short.
3. **Is a sag that's 20% too high close enough?** Of about 380 brackets, many with screws close
   together, 44 were over 15% above the other solver's figure. Seven of the worst were solved again
   on 700,000 elements, and were still 10% to 24% above it. One is 100 x 400 mm of 3 mm mdf, with a
   `keep_percent` of 36, 8 mm screws at (7, 89.7) and (20, 89.7), 50 kg from 39 to 59, a strip and a
   margin of 3, and a `min_strut` of 1. It prints 0.963 mm with no doubt, against 0.81 mm with rigid
   screws. That errs on the safe side, but `max_sag` may then keep more material than it needs.
4. **Should `max_sag` limit a rise?** Take the bookshelf with screws at (12, 18) and (90, 18), 25 kg
   from 40 to 60, a 10 mm rod of 0.01 kg at (205, 18), a `keep_percent` of 40 and a `max_sag` of
   0.03. The rod rises 0.055 mm, and the bracket meets `max_sag`, as NOTES.md says it will.
5. **Should a linked design file work inside the output folder?** If it's a link to a file elsewhere,
   and `--out` is the folder that holds the link, the run stops with "access is denied". The same
   kind of link works with another `--out`.
