# Notes

## Rules that must always hold
1. Whatever I split, join or undo, every photograph is in exactly one sighting, and each sighting is counted exactly once, however many photographs it has. It's in the total, unless someone answered `not a butterfly` about one of its own pictures.
2. A sighting gets the most specific name that has enough support, and never one that lacks it, unless the name comes from an expert's answer or my own. One identifier can't name a butterfly by itself, and a failure is never a vote.
3. A species outside its listed season is never accepted without an expert's confirmation. My own answer isn't one.
4. Experts are asked only a few questions, and only about the hard sightings, so never about one that's waiting for another angle.
5. A service that's down or slow never keeps me from having counts by bedtime. I'm told when they're unfinished, and a failure never makes them look finished.
6. Pictures that always fail don't keep the other sightings from being named, if I go on running count.
7. My photographs are never changed, an answer that was saved is never lost or asked for again, and only `undo` removes a saved correction.
8. My answer never overrules an expert's name, and changes the name of no sighting but the one that its picture is in.
9. Pictures that my split parted stay apart, until an undo or a later join brings them together.
10. Renaming or copying a picture never changes which pictures share a sighting.
11. An expert's `unsure` about one sighting never cancels the name that they gave to another.

The only exceptions to 9, 10 and 11 are the splits and answers in an older results folder, as below.

## Other rules

### Reading a walk
- Subfolders are read, apart from `results` and hidden ones. Hidden files are ignored, and so are videos and their .thm thumbnails. A link is left out and named, unless it's a JPEG that leads to a file in the walk's folder.
- A JPEG ends in .jpg, .jpeg, .jpe or .jfif. One that's damaged or has no time is left out and named. Other pictures are known by their extension or their first bytes.
- A picture's JPEG twin has to be in its own folder. For a raw file (arw, cr2, cr3, crw, dng, nef, nrw, orf, pef, raf, raw, rw2 or srw), it may be in any folder of the walk. Only the names are compared, so an unrelated JPEG can keep a picture from being mentioned.
- Copies of a picture have the name of the first file in order, and the first position that any has. An answer or a correction may name any of the copies.
- Times and dates are the camera's own. A sighting's date and time are its first photograph's, and its position is the first one that was recorded.
- Photographs go in time order, with ties going by their path in the walk's folder. Sightings go in the order of their first photographs.
- A picture with no butterfly in it is a sighting like any other until it's struck out.
- Sightings off the path or with no position are counted in rows of their own, and are in the total.
- A second run on the same walk waits five seconds for the first, and then gives up.

### Names and support
- Unknown columns in species.csv are ignored, including a misspelled `other_names`.
- Names match in any case. An unlisted species supports its genus. A mark of doubt counts even if it's really an author's initials, as in "S. L. Smith". A common name with anything after it supports nothing, and nor does any other unlisted name.
- An identifier's scores for a picture are scaled down if they add up to more than 1. One that returns no candidates still counts in the average, and one that declines or fails doesn't.
- Scores are read to six decimal places, and exactly the needed support is enough.
- A species out of season is counted under its genus even if the checklist has no other species in that genus.

### Asking the identifiers
- The best picture is the one whose compressed image is largest, since blur compresses well. A sharp, busy background can beat a sharp butterfly.
- Shots at most a second apart are one angle. The best picture of each angle is tried before the second best of any.
- Two identifiers can't share a url. Urls count as the same if they differ only in the scheme, a standard port, the host's case or final dot, or a final slash.
- Bedtime is a length of time from the start of the run. Time that the computer spends asleep counts, and setting its clock back adds none. Reading the photographs and writing the reports always finish.
- A picture that changes or goes during a run isn't sent, and its replies are missing. If the experts' page needs it, the page is saved without it, and the picture is named.
- The warning that an identifier named nothing takes five or more replies that the count uses, and doesn't affect the counts or the exit code. A reply is used if its picture is one that this count tried, so those about a sighting that an answer has named aren't. A failure isn't a reply, and any candidate is a name, even one that's unlisted or scores 0.

### Failures and outages
- A picture has failed at an identifier if it was sent there and no usable reply came, which counts once in a run. Being declined, never sent or cut off by bedtime isn't failing. For each identifier, a warning names up to five pictures that have failed again.
- Failures, like replies, are saved under the identifier's name, so changing its url keeps them, and renaming it starts afresh.
- A call that may work later is tried up to three times. After five outages with no reply between them, that identifier is left alone for the rest of the run. Pictures that failed there in an earlier run have five of their own, which stop only those pictures. So one that's down is sent at most twelve at the default `at_once`.
- Status 400 or 500, or a reply that can't be read, is a failure but not an outage. A connection that can't be made is an outage but not a failure, since the picture was never sent, so it doesn't end a sighting's wait either.
- A picture that has gone `timeout_seconds` with no usable reply has failed, even if bedtime then cuts off a retry.
- Each identifier's queue goes by the fewest failed runs, then best pictures before other angles, then the walk's order. While another angle may still come, failed pictures leave one of the `at_once` places free, unless there's only one.
- An angle that the saved replies call for is sent without waiting for an earlier picture's missing replies, if that angle has failed at this identifier, or that picture has failed wherever it lacks a reply. If the earlier picture then settles the sighting, the angle's replies no longer count as missing.
- A sighting waits if no species has enough support, and the other angle that's due has replies from fewer than two identifiers. It's counted under the name that it has so far, with the basis `another angle has yet to be tried`, and `answer` may name it. Declining the angle, or failing on it in two runs, counts as a reply for this rule. But a failure doesn't lead on to the next angle, so a picture that keeps failing can hold back the rest of its sighting.

### Questions and answers
- A sighting isn't hard if too few identifiers replied about it, or if my answer settles it.
- Out-of-season sightings are asked about first, then the vaguest names, then the earliest. An expert's answer makes room for the next question, and so does one of mine that settles its sighting.
- The question about a species out of season that I named says that the walker named it, and doesn't show the identifiers' replies.
- An answer with `--by` is an expert's, whatever name follows.
- A sighting that an answer has named has no missing replies. My name settles it, with the basis `the walker's own answer`, unless it's a species out of season, which the experts are asked to confirm.
- An answer's name has to be in species.csv, or be `not a butterfly`. If a name that stands is later removed from there, the count stops until that's put right. One that's overruled or taken back stops nothing.
- `not a butterfly` is like any other name that an expert or I give, and means the same even if species.csv lists it. It takes the sighting out of the table and counts.csv, and the table is followed by a line such as `Not butterflies: 1`. An identifier that says it strikes nothing out.
- An expert's `unsure` closes the question, even about a species out of season that I named. Mine neither closes a question nor reopens one that an expert closed.
- An expert's `unsure` leaves my name standing, and other experts' too. It takes back their own only while the two answers' pictures are in one sighting, and only if they were when it was given. The latest expert's name that's left then stands, or else mine. It's refused while corrections.json is damaged, since its sighting can't be known.
- An answer follows its picture through renaming. If the picture is deleted or retouched, the answer isn't used, and a warning says so.

### Splits and joins
- A split is refused at a sighting's first photograph. A join is refused within one sighting, if either sighting is struck out, or if the two photographs that it names have different dates. That's only checked when they're given, so a saved join still applies if its sighting is later struck out, or a picture's date is changed.
- A split, join or undo is saved before the walk is counted again, so it stands even if that count fails.
- Every run groups by pauses, and then applies the saved corrections in the order given. A join leaves any sightings between its two as they are.
- A correction follows its pictures through renaming, but a retouched picture is a new one, and the old one has gone. A join is skipped if either of its pictures has gone, and a split if all those on both sides have.
- A correction that would change nothing is passed over without a warning. One that's skipped is kept, and doesn't affect the exit code. Its warning has the name that the picture had when it was given. `undo` takes back the latest, even if it's being passed over or skipped.
- A split divides every sighting that has a picture from either of its sides, and joins none. Any other picture in it goes on the later side, unless it was taken before the split's own. That goes by the time that the split's picture has now, or if it has gone, the time that it had when the split was given.
- A corrected sighting's date, place, angles and name come from the photographs that it now has. An answer stays with the picture that it named, so a split leaves it with one part, and after a join the answers about both count together, in the order given.

### Older results folders
- A split in one was saved without its sides. It makes its picture and those after it in order a sighting, so renaming can move a picture of equal time across it, and it's skipped if its own picture has gone. Undoing it and giving it again saves its sides.
- An expert's `unsure` in one was saved without its sighting. It takes back their names for any picture that's in that sighting now.
