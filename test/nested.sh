#!/bin/sh
# Compares maps that are nested in each other's values, as deep as README.md says they can be.
#
# This is a separate program that imports the package, as a user's would be. One inside the package
# would have to prove the claim of `==` for its own types, and for a Folder, that claim is circular.
set -eu

. test/new_user.sh

cat > src/main.stet <<'END'
import local/radix { RadixMap }

data Folder { children: RadixMap<u8, Box<Folder>> }

fn nested_folders(depth: Size) -> Folder {
  var folder = Folder { children: RadixMap.new() }
  for _ in 0..depth {
    var children = RadixMap<u8, Box<Folder>>.new()
    children.put("a", Box.of(folder))
    folder = Folder { children }
  }

  folder
}

fn main() {
  folder = nested_folders(100_000)
  Console.print("{folder == nested_folders(100_000)} {folder == nested_folders(99_999)}")
}
END

stet release
test "$(out/main)" = "true false"
