// Tries the map with other kinds of symbols and values.

import radix { RadixMap }
import ./helpers { numbered }

test "symbols can be words" {
  var commands = RadixMap<Text, Int>.new()
  commands.put(["git", "remote"], 1)
  commands.put(["git", "commit"], 2)
  expect commands.longest_prefix(["git", "remote", "add"])?.value == 1
  expect commands.completions(["git"]).map(entry => entry.key.join(" "))
    == ["git commit", "git remote"]
  expect commands.extension([]) == ["git"]
  expect commands.listing([], "remote").map(item => (item.name.join(" "), item.kind is :group(1)))
    == [("git commit", false), ("git remote", true)]
}

test "symbols can be the least and the greatest Int" {
  (least, greatest) = (Int.min_value(), Int.max_value())
  map = numbered<Int>([[greatest, greatest], [0], [least], [greatest], [-1]])
  expect map.entries().map(entry => copy entry.value) == [3, 5, 2, 4, 1]
  expect map.completions_after([], [greatest]).map(entry => entry.key) == [[greatest, greatest]]

  items = map.listing([], greatest).list()
  expect items.map(item => item.name) == [[least], [-1], [0], [greatest]]
  expect items.map(item => item.kind) is [:entry(3), :entry(5), :entry(2), :group(2)]
  expect map.listing_after([], greatest, [greatest]).count() == 0
}

data Version { major: Int, minor: Int }

Version is Ordered

test "symbols can be a record of the user's own" {
  (early, late) = (Version { major: -1, minor: 9 }, Version { major: 0, minor: 1 })
  var upgrades = RadixMap<Version, F64>.new()
  upgrades.put([late], 0.5)
  upgrades.put([early, late], 1.5)
  expect upgrades.entries().map(entry => entry.key) == [[early, late], [late]]
  expect upgrades.rename_prefix([early], []) fails :key_taken([Version { major: 0, minor: 1 }])
}

unique type Ticket { seat: Int }

test "values that can't be copied are moved in and out" {
  var tickets = RadixMap<Char, Ticket>.new()
  expect tickets.put("zoë".char_list(), Ticket { seat: 4 }) is none
  tickets.put_all(tickets.remove_prefix(['z']))
  expect tickets.get("zoë".char_list())?.seat == 4
  expect tickets.extension([]) == "zoë".char_list()
  expect tickets.listing([], '/').first()?.kind is some(:entry(ticket)) and ticket.seat == 4
  expect tickets.remove("zoë".char_list())?.seat == 4 and tickets.is_empty()
}

test "values that can't be copied are renamed, and stay where they are if that's refused" {
  var tickets = RadixMap<Text, Ticket>.new()
  expect tickets.put(["held", "ann"], Ticket { seat: 1 }) is none
  expect tickets.put(["sold", "bo"], Ticket { seat: 2 }) is none
  expect tickets.put(["spare", "bo"], Ticket { seat: 3 }) is none
  expect tickets.rename_prefix(["held"], ["sold"]) == 1
  expect tickets.rename_prefix(["spare"], ["sold"]) fails :key_taken(["sold", "bo"])
  expect tickets.rename_prefix(["sold"], ["used", "today"]) == 2
  expect tickets.entries().map(entry => "{entry.key.join(" ")} {entry.value.seat}")
    == ["spare bo 3", "used today ann 1", "used today bo 2"]
}

test "values can be borrowed" {
  text: Text = "ls=list,rm=remove"
  var aliases = RadixMap<u8, Str>.new()
  for part in text.split(',') {
    (name, meaning) = part.cut('=')
    aliases.put(name, try meaning)
  }

  expect aliases.get("rm") == "remove"
  expect aliases.listing("r", '/').first()?.kind is some(:entry("remove"))
  expect aliases.rename_prefix("rm", "del") == 1 and aliases.get("del") == "remove"
}

test "a key whose value is none is stored like any other" {
  var map = RadixMap<u8, Int?>.new(), other = RadixMap<u8, Int?>.new()
  map.put("a", 1)
  map.put("ab", none)
  expect map.size() == 2 and map.has("ab")
  expect map.longest_prefix("abc") is some(found) and found.key == "ab" and found.value is none

  other.put("a", none)
  map.put_all(other)
  expect map.size() == 2 and map.get("a") is some(none)
  expect map.rename_prefix("ab", "a") fails :key_taken(['a'])
}

test "a map isn't equal to its own copy while it holds a NaN" {
  var map = RadixMap<u8, F64>.new()
  map.put("a", 1.5)
  map.put("b", 0.0 / 0.0)
  expect map != copy map
  map.remove("b")
  expect map == copy map
}
