#!/bin/sh
# The built program explains itself, and says what it can't find.
set -eu

"$PROGRAM" --help | grep -q 'usage: butterflies'
"$PROGRAM" --help | grep -q 'answer WALK PHOTO NAME.*your own answer'
"$PROGRAM" answer --help | grep -q -e '--by EXPERT.*leave it off for your own'

code=0
"$PROGRAM" count missing 2> err || code=$?
test "$code" = 2
grep -q 'settings.json' err
