// Builds the small maps that the examples use, and spells out their answers as text.

import radix { Entry, Item, ItemKind, RadixMap }

// The values count up from 1.
pub fn numbered<S: Key + Ordered + Copy + Owned>(keys: [List<S>]) -> RadixMap<S, Int> {
  var map = RadixMap<S, Int>.new()
  for index, key in keys { map.put(key, index + 1) }
  map
}

// The same, for keys of bytes that are written as text.
pub fn map_of(words: [Str]) -> RadixMap<u8, Int> { numbered(words.map(word => copy word.bytes)) }

// Reads a key of bits, such as "101".
pub fn bits(digits: Str) -> List<Bool> { digits.bytes.map(digit => digit == '1') }

pub fn word(entry: Entry<u8, Int>) -> Text { entry.key.utf8_lossy() }

// A prefix's completions, each with its value.
pub fn completed(map: RadixMap<u8, Int>, prefix: Str) -> List<Text> {
  map.completions(prefix).map(entry => "{word(entry)} {entry.value}")
}

pub fn shown(item: Item<u8, Int>) -> Text { describe(item.name.utf8_lossy(), item.kind) }

pub fn shown_bits(item: Item<Bool, Int>) -> Text {
  describe(item.name.map(bit => "{Int(bit)}").join(""), item.kind)
}

fn describe(name: Str, kind: ItemKind<Int>) -> Text {
  match kind {
    :entry(value) => "{name} is {value}"
    :group(count) => "{name} has {count}"
  }
}
