#!/bin/sh
# Runs the README's demo on the built program, with its answers and corrections.
set -eu

python3 -B "$(dirname "$0")/../example/demo.py" "$PROGRAM" demo > out
diff - out <<'END'
Church Lane                       2
  Peacock (Aglais io)             1
  Pieris (genus)                  1
Long Meadow                       4
  Lycaenidae (family)             1
  Meadow Brown (Maniola jurtina)  2
  Anthocharis (genus)             1
Beech Wood                        1
  Brimstone (Gonepteryx rhamni)   1
Total                             7

Questions for experts: 3 of 3 hard sightings, in demo/walk/results/questions.html
END

"$PROGRAM" --setup demo/setup answer demo/walk IMG_0017.JPG Orange-tip --by Ann > out
grep -q 'Long Meadow,Anthocharis cardamines,Orange-tip,species,1' demo/walk/results/counts.csv

code=0
"$PROGRAM" split demo/walk IMG_0003.JPG --setup demo/setup > out 2> err || code=$?
test "$code" = 1
head -n 4 out > top
diff - top <<'END'
Church Lane                            3
  Peacock (Aglais io)                  1
  Pieris (genus)                       1
  Unidentified                         1
END

python3 -B "$(dirname "$0")/../example/demo.py" "$PROGRAM" demo > out
grep -q 'Peacock (Aglais io) *2$' out
grep -q '^Total *8$' out

"$PROGRAM" join demo/walk IMG_0008.JPG IMG_0014.JPG --setup demo/setup > out
grep -q '^Total *7$' out
"$PROGRAM" undo demo/walk --setup demo/setup > out
grep -q '^Total *8$' out

"$PROGRAM" answer demo/walk IMG_0018.JPG not a butterfly --by Ann --setup demo/setup > out
grep -q '^Total *7$' out
grep -q '^Not butterflies: 1$' out

"$PROGRAM" answer demo/walk IMG_0005.JPG Small White --setup demo/setup > out
grep -q 'Small White (Pieris rapae) *1$' out
grep -q "Small White,the walker's own answer,0," demo/walk/results/sightings.csv
test "$(grep -c '<h2>' demo/walk/results/questions.html)" = 0
