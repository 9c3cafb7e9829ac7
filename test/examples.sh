#!/bin/sh
# Runs the built program, $PROGRAM, on the example bottles.
set -eu
examples="$(dirname "$0")/../examples"

expect_text() {
  grep -qF -- "$2" "$1" || { echo "expected '$2' in $1, but got: $(cat "$1")"; exit 1; }
}

# The README's first design and its report are shown exactly, as indented blocks.
shown_after() {
  awk -v lead="$1" '
    is_in && /^[^ ]/ { exit }
    is_in { print substr($0, 5) }
    index($0, lead) { is_in = 1 }
  ' "$examples/../README.md" | sed '1d; $d'
}

shown_after 'This one is examples/boite.txt:' | diff - "$examples/boite.txt"
"$PROGRAM" "$examples/boite.txt" > boite
shown_after 'It prints this report:' | diff - boite

"$PROGRAM" "$examples/carre.txt" > carre
expect_text carre 'Fill line  52.08 mm'  # 50 ml over a floor of 40 by 24
expect_text carre 'The best straight tube, 71.1 mm long'

"$PROGRAM" "$examples/coeur.txt" > coeur
expect_text coeur 'cut off from the tube'

# The same design gets the same tube, from a file or from a pipe.
cat "$examples/coeur.txt" | "$PROGRAM" - > again
diff coeur again

for example in carre coeur; do
  # The widest swing takes under 10 seconds.
  { cat "$examples/$example.txt"; printf 'cut 0.5\nswing 180\n'; } > design
  timeout 10 "$PROGRAM" design > widest
  expect_text widest 'At worst'

  # A bent proposal that's given back gets the same report, but for its heading.
  { cat "$examples/$example.txt"; printf 'cut 0.5\nswing 15\n'; } > design
  "$PROGRAM" design > proposed
  awk '
    $1 == "Length" { size = $2 }
    $1 == "Lean" { lean = $2; toward = $4 }
    $1 == "Bend" { print "use", size, "lean", lean, "toward", toward, "radius", $3, "start", $6 }
  ' proposed | sed 's/°//g' >> design
  "$PROGRAM" design > given
  sed 's/^Dip tube$/Dip tube, as given/' proposed | diff - given

  # A step adds the Order row, and changes nothing else.
  { cat "$examples/$example.txt"; printf 'cut 0.5\nswing 15\nstep 2.5\n'; } > design
  "$PROGRAM" design > stepped
  grep -qE '^  Order   [0-9]*(0\.0|2\.5|5\.0|7\.5) mm, .* ml at worst$' stepped
  grep -v '^  Order ' stepped | diff proposed -
done
