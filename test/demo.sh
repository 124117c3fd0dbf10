#!/bin/sh
# Runs the README's demo on the built program, and then gives an expert's answer.
set -eu

python3 -B "$(dirname "$0")/../example/demo.py" "$PROGRAM" demo > out
diff - out <<'END'
Church Lane                       2
  Peacock (Aglais io)             1
  Pieris (genus)                  1
Long Meadow                       4
  Lycaenidae (family)             1
  Meadow Brown (Maniola jurtina)  2
  Anthocharis (genus)             1
Beech Wood                        1
  Brimstone (Gonepteryx rhamni)   1
Total                             7

Questions for experts: 3 of 3 hard sightings, in demo/walk/results/questions.html
END

"$PROGRAM" --setup demo/setup answer demo/walk IMG_0017.JPG Orange-tip --by Ann > out
grep -q 'Long Meadow,Anthocharis cardamines,Orange-tip,species,1' demo/walk/results/counts.csv
