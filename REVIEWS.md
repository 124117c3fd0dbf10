# Reviews

## 2027-01-09, at 2deaa0d
Three small bugs. None loses saved data, and none is in the walker's own answers.

**Tried,** on the built program, with made-up JPEGs and pretend identifiers. All of this held up, apart from what's listed below.
- 1,200 random answers, splits, joins and undos against a new model, odd uses of `--by`, and ten answers at once.
- 6,000 damaged JPEGs, dates from year 1 to 9999, 12,000 photographs (6 s), links, and one walk inside another.
- CSV files as spreadsheets save them, extreme settings, three kills during a count, and an answers.json cut short.
- Identifiers that hang, redirect, limit the rate, break off a reply, or refuse 8 MB before reading it.

No real camera, service or browser was tried. The cases below use example/setup's species and path, two identifiers that both score 0.9, and pictures from 17 July.

### Bugs
1. **Some doubtful names are counted as the species, with no warning.**
   - Input: one picture, which both identifiers call `Pieris napi aggregate`.
   - Right: 1 Pieris and a question, as `Pieris napi agg.` and `Pieris napi s.l.` give. NOTES.md says that a doubtful name supports its genus.
   - Seen: 1 Green-veined White, `the identifiers agree`, no question, and exit code 0. `Pieris napi aggr.`, `Pieris napi s. l.`, `Pieris napi s.lat.`, `Pieris napi species-group` and `Pieris rapae vel napi` are also counted as the species that they begin with.
2. **Some kinds of picture are dropped without a word.**
   - Input: a walk with a valid `A.bmp`, and no JPEG of that name.
   - Right: it's named as left out, with exit code 1. README.md says so of "any other picture".
   - Seen: nothing on standard error, and exit code 0. The same goes for `.jp2`, `.psd`, and Sigma's and Minolta's raw `.X3F` and `.MRW`, each tried with its format's first bytes.
3. **Retries stop when an identifier stays busy for a while.**
   - Input: 60 Peacocks a minute apart, with the default settings. One identifier answers 503 to each picture's first try, and 200 to its second.
   - Right: 60 Peacocks and exit code 0. NOTES.md says that a call that may work later is tried three times.
   - Seen: three pictures were tried only once and saved as failures, giving 57 Peacocks, 3 Unidentified and exit code 1 after 46 s. With 100 pictures and `at_once` 4, it was 21. The numbers depend on timing, and standard error does say to run count again.

### For the owner to decide
Each of these was seen, and is allowed by README.md or NOTES.md, but could hurt.
1. **Should a join be able to cancel an expert's name?** I call P1 Large White, and Ann overrules that with Small White. She then answers `unsure` about P2, another sighting. `join P1 P2` gives Large White, `the walker's own answer`, with no warning, since her `unsure` now takes back her name. If my answer was `not a butterfly`, the total goes from 2 to 0.
2. **Should a split bring back an answer that was taken back?** P1 and P2 are one sighting. I answer `not a butterfly` about P2, and take that back with `unsure` about P1. `split` at P2 strikes P2 out again.
3. **Should deleting one picture be able to strike out a butterfly?** P1 is a Peacock, and P2 and P3 are a moth that I split off at P2 and struck out at P3. If I delete P2, the Peacock is struck out too. The warning says only that a split is skipped, and the exit code is 0.
4. **Should an expert's earlier `unsure` close a new question?** Ann is unsure about a Pieris, and I then name it Orange-tip, which is out of season. It stays Anthocharis, and no expert is ever asked to confirm it. This goes with the open question in NOTES.md.
5. **Should a best picture that always fails give way to the next?** One of two identifiers always answers 500 to it. After four runs the sighting is still Unidentified, its other picture has never been sent, and no expert is asked. Only an answer, or deleting the picture, gets past it.
6. **Should a walk inside another keep its answers?** After I strike out a sighting in `walk/am`, `count walk` counts it as a butterfly, with no warning.
7. **Should an unknown column in species.csv be mentioned?** With the heading `Common_name`, a picture that both identifiers call Peacock is Unidentified, and nothing says why.

These are as README.md or NOTES.md warns: two butterflies without a pause count as one, one service under two host names can name a butterfly alone, an unrelated JPEG hides a raw file of its name, and the experts get each picture's GPS position.

## 2027-01-09, second review, at f842a5c
One bug that changes the counts without warning, and one wrong message. The code is the same as above, so those findings stand, and weren't tried again.

**Tried,** where the first review didn't look. All of this held up, apart from what's listed below.
- 835 runs over 240 random walks, with two to four identifiers that fail at random, and early bedtimes. Every finished sighting matched a new exact model, no saved reply was asked for again, and a last healthy run always finished.
- The release build over HTTPS, with trusted and untrusted certificates. 400 pictures of 10 MB took 4 s and 70 MB of memory.
- Keys, odd urls, replies that are odd or trickle in, 26 JPEGs from real encoders with thumbnails and trailing data, and 16 kinds of Exif.
- Odd arguments and file names, Ctrl-C, a paused process, low limits on files, and pictures changed during a run.
- Renaming, copying, adding and deleting pictures after a correction.

No real camera, service or browser was tried. The setup is as above, unless a case says otherwise.

### Bugs
1. **Renaming or copying a picture can undo a split, or move the picture across it.** It takes two pictures with the same time, as in any burst from a camera that records whole seconds. Each case below ends with exit code 0 and nothing on standard error.
   - Input: IMG_1.JPG is a Peacock at 10:00:00. IMG_2.JPG and IMG_3.JPG are a Brimstone, both at 10:00:05, and IMG_3.JPG is the best of the three. `split` at IMG_2.JPG and `count` give 1 Peacock and 1 Brimstone. Rename IMG_3.JPG to Brimstone.JPG, or just copy it to Best/IMG_3.JPG, and `count` again.
   - Right: still 1 Peacock and 1 Brimstone. NOTES.md says that a correction follows its pictures through renaming, and README.md that copies are one photograph. Ties do go by path, as NOTES.md says, but no owner would expect a file's name to change a butterfly's species.
   - Seen: 2 Brimstones and no Peacock, since that picture is now in the Peacock's sighting.
   - If the second insect is a moth that I struck out at IMG_3.JPG, then renaming IMG_2.JPG to moth.JPG strikes out the Peacock, and counts the moth as Unidentified.
   - With just a Peacock in IMG_1.JPG and a Brimstone in IMG_2.JPG, in the same second and split apart, renaming IMG_2.JPG to Brimstone.JPG takes the total from 2 to 1.
   - Fractions of a second prevent the first case, but not this one: save a retouched IMG_2-edit.JPG beside IMG_2.JPG, with the same time. It goes into the Peacock's sighting, and if it's the best picture there, that gives 2 Brimstones.
2. **A message gives the wrong timeout.** This is very small.
   - Input: `timeout_seconds` is 1, and an identifier sends status 200 and then trickles its body.
   - Right: a message that agrees with README.md, where the default is 120 seconds.
   - Seen: `responded with 200, but the call's timeout (10 s by default) ran out`. The timeout itself works as it's set.

### For the owner to decide
Each of these was seen, and is allowed by README.md or NOTES.md, but could hurt. All but the last have exit code 0 and no warning.
1. **Should a pause that closes let an answer spread?** A Peacock and a struck-out moth are 15 s apart. Raising `max_pause_seconds` to 20, or adding a picture between them, takes the total from 1 to 0, though `join` refuses a struck-out sighting. The other way round, deleting the middle one of three pictures 6 s apart makes one Peacock two.
2. **Should an identifier that's no use on any picture be mentioned?** One of two answers 422 to everything, as a service that wants another kind of request may. 20 Peacocks are all Unidentified, and the counts look finished. Correcting its url asks nothing again. If one of three always returns no candidates, all 20 are Unidentified too, though the other two score 1.
3. **Should a picture that shows nothing outweigh those that do?** The best picture gets no candidates, and both identifiers score Peacock 1 on the other two. It's Unidentified, since two thirds is under 70%. So at the default settings, other angles can never rescue such a sighting. An empty second angle also turns a Pieris into Unidentified.
4. **Should pictures from another day be mentioned?** One Peacock left on the card from last week, and one from today, give 2 Peacocks. Neither the table nor counts.csv has a date.
5. **Should doubtful stretches be mentioned?** If path.csv goes Out and then Back along one line, 30 sightings on the way out are all counted on Back. If times.csv has `02:10`, `02:40` and `03:10` for an afternoon, sightings at 14:15 and 14:45 are both on the last stretch.
6. **Should GPS data that bends the standard be read?** Seconds of 0/0, or signed fractions, give `(no position)`. `w` or `West` in place of `W` is read as east, which gives `(off the path)`.
7. **Should one slow identifier hold back the others' next angles?** Two quick identifiers disagree about 30 best pictures, and a third takes a second for each. With `--within 4s`, 24 sightings never get a second angle or a question, though the two quick ones are idle. It does say to run count again.
