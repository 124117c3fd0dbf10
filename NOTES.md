# Notes

## Open questions about the spec
- **Which identification services?** The spec names none, so the program speaks one small protocol of its own: it posts a JPEG, and gets back names with scores. A service with another API needs an adapter.
- **How much support is enough?** 70% by default, averaged over the identifiers that answered. It can be set, but always to more than half.
- **What is a sighting?** Photographs with no pause of more than 10 seconds between them. Two butterflies photographed without such a pause count as one, and one that's photographed again later counts as two.
- **Where is an out-of-season species counted until an expert answers?** Under its genus, even if the checklist has no other species in that genus.

## Rules that must always hold
1. Each sighting is counted exactly once, however many photographs it has, and no photograph is in two sightings.
2. A sighting gets the most specific name that has enough support, and never one that lacks it, unless an expert gave the name.
3. A species outside its listed season is never accepted without an expert's confirmation.
4. One identifier can't name a butterfly by itself.
5. Experts are asked only a few questions, and only about the hard sightings.
6. A service that's down or slow never keeps me from having counts by bedtime, and I'm told when they're unfinished.
7. My photographs are never changed, and an answer that was saved is never lost or asked for again.
