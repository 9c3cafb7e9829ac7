#!/bin/sh
# Runs the built program, $PROGRAM, on the example bottles.
set -eu
examples="$(dirname "$0")/../examples"

expect_text() {
  grep -qF -- "$2" "$1" || { echo "expected '$2' in $1, but got: $(cat "$1")"; exit 1; }
}

"$PROGRAM" "$examples/carre.txt" > carre
expect_text carre 'Fill line  52.08 mm'  # 50 ml over a floor of 40 by 24
expect_text carre 'The best straight tube, 71.1 mm long'

"$PROGRAM" "$examples/coeur.txt" > coeur
expect_text coeur 'cut off from the tube'

# The same design gets the same tube, from a file or from a pipe.
cat "$examples/coeur.txt" | "$PROGRAM" - > again
diff coeur again
