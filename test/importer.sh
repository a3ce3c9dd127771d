#!/bin/sh
# Releases a separate program that uses the package.
#
# That proves some of the package's claims again, for the program's own types, and without the
# proofs that are saved here. So it can fail even though `stet prove` passes.
set -eu

. test/new_user.sh

# The program is README.md's example, with a claim that relies on the package's.
sed -n '/^```stet$/,/^```$/p' "$package/README.md" | grep -v '^```' > src/main.stet
cat >> src/main.stet <<'END'

data Step { name: Text, number: Int }

Step is Ordered

pub fn remember(edit map: RadixMap<Step, Text>, key: [Step], note: Str) {
  claim map.get(key) == note

  map.put(key, note)
}
END

stet release
test "$(out/main | tr '\n' ';')" = \
  "tea is 0;tea;team;ten;to;3 removed, 1 left;src/;src/lib/ has 2;src/main is 0;2 renamed;"
