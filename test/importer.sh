#!/bin/sh
# Releases each of README.md's examples as a separate program, and checks what it prints.
#
# That proves some of the package's claims again, for the program's own types, and without the
# proofs that are saved here. So it can fail even though `stet prove` passes.
set -eu

. test/new_user.sh

# Each `stet` block is a program, and the `text` block after it is its output.
awk -v folder="$scratch" '
  /^```stet$/ { file = folder "/example" (++count) ".stet"; next }
  /^```text$/ { file = folder "/example" count ".txt"; next }
  /^```$/ { file = "" }
  file { print > file }
' "$package/README.md"

# The first also gets a claim that relies on the package's.
test -s "$scratch/example1.stet"
cat >> "$scratch/example1.stet" <<'END'

data Step { name: Text, number: Int }

Step is Ordered

pub fn remember(edit map: RadixMap<Step, Text>, key: [Step], note: Str) {
  claim map.get(key) == note

  map.put(key, note)
}
END

for example in "$scratch"/example*.stet; do
  cp "$example" src/main.stet
  stet release
  out/main > "$scratch/printed"
  diff "${example%.stet}.txt" "$scratch/printed"
done
