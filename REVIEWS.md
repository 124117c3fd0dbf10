# Reviews

## 2027-01-09, at 2deaa0d
Three small bugs. None loses saved data, and none is in the walker's own answers.

**Tried,** on the built program, with made-up JPEGs and pretend identifiers. All of this held up, apart from what's listed below.
- 1,200 random answers, splits, joins and undos against a new model, odd uses of `--by`, and ten answers at once.
- 6,000 damaged JPEGs, dates from year 1 to 9999, 12,000 photographs (6 s), links, and one walk inside another.
- CSV files as spreadsheets save them, extreme settings, three kills during a count, and an answers.json cut short.
- Identifiers that hang, redirect, limit the rate, break off a reply, or refuse 8 MB before reading it.

No real camera, service or browser was tried. The cases below use example/setup's species and path, two identifiers that both score 0.9, and pictures from 17 July.

### Bugs
1. **Some doubtful names are counted as the species, with no warning.**
   - Input: one picture, which both identifiers call `Pieris napi aggregate`.
   - Right: 1 Pieris and a question, as `Pieris napi agg.` and `Pieris napi s.l.` give. NOTES.md says that a doubtful name supports its genus.
   - Seen: 1 Green-veined White, `the identifiers agree`, no question, and exit code 0. `Pieris napi aggr.`, `Pieris napi s. l.`, `Pieris napi s.lat.`, `Pieris napi species-group` and `Pieris rapae vel napi` are also counted as the species that they begin with.
2. **Some kinds of picture are dropped without a word.**
   - Input: a walk with a valid `A.bmp`, and no JPEG of that name.
   - Right: it's named as left out, with exit code 1. README.md says so of "any other picture".
   - Seen: nothing on standard error, and exit code 0. The same goes for `.jp2`, `.psd`, and Sigma's and Minolta's raw `.X3F` and `.MRW`, each tried with its format's first bytes.
3. **Retries stop when an identifier stays busy for a while.**
   - Input: 60 Peacocks a minute apart, with the default settings. One identifier answers 503 to each picture's first try, and 200 to its second.
   - Right: 60 Peacocks and exit code 0. NOTES.md says that a call that may work later is tried three times.
   - Seen: three pictures were tried only once and saved as failures, giving 57 Peacocks, 3 Unidentified and exit code 1 after 46 s. With 100 pictures and `at_once` 4, it was 21. The numbers depend on timing, and standard error does say to run count again.

### For the owner to decide
Each of these was seen, and is allowed by README.md or NOTES.md, but could hurt.
1. **Should a join be able to cancel an expert's name?** I call P1 Large White, and Ann overrules that with Small White. She then answers `unsure` about P2, another sighting. `join P1 P2` gives Large White, `the walker's own answer`, with no warning, since her `unsure` now takes back her name. If my answer was `not a butterfly`, the total goes from 2 to 0.
2. **Should a split bring back an answer that was taken back?** P1 and P2 are one sighting. I answer `not a butterfly` about P2, and take that back with `unsure` about P1. `split` at P2 strikes P2 out again.
3. **Should deleting one picture be able to strike out a butterfly?** P1 is a Peacock, and P2 and P3 are a moth that I split off at P2 and struck out at P3. If I delete P2, the Peacock is struck out too. The warning says only that a split is skipped, and the exit code is 0.
4. **Should an expert's earlier `unsure` close a new question?** Ann is unsure about a Pieris, and I then name it Orange-tip, which is out of season. It stays Anthocharis, and no expert is ever asked to confirm it. This goes with the open question in NOTES.md.
5. **Should a best picture that always fails give way to the next?** One of two identifiers always answers 500 to it. After four runs the sighting is still Unidentified, its other picture has never been sent, and no expert is asked. Only an answer, or deleting the picture, gets past it.
6. **Should a walk inside another keep its answers?** After I strike out a sighting in `walk/am`, `count walk` counts it as a butterfly, with no warning.
7. **Should an unknown column in species.csv be mentioned?** With the heading `Common_name`, a picture that both identifiers call Peacock is Unidentified, and nothing says why.

These are as README.md or NOTES.md warns: two butterflies without a pause count as one, one service under two host names can name a butterfly alone, an unrelated JPEG hides a raw file of its name, and the experts get each picture's GPS position.
