// Tries the map with other kinds of symbols and values.

import radix { RadixMap }

test "symbols can be words" {
  var commands = RadixMap<Text, Int>.new()
  commands.put(["git", "remote"], 1)
  commands.put(["git", "commit"], 2)
  expect commands.longest_prefix(["git", "remote", "add"])?.value == 1
  expect commands.completions(["git"]).map(entry => entry.key.join(" "))
    == ["git commit", "git remote"]
  expect commands.extension([]) == ["git"]
  expect commands.listing([], "remote").map(item => (item.name.join(" "), item.kind is :group(1)))
    == [("git commit", false), ("git remote", true)]
}

data Version { major: Int, minor: Int }

Version is Ordered

test "symbols can be a record of the user's own" {
  (early, late) = (Version { major: -1, minor: 9 }, Version { major: 0, minor: 1 })
  var upgrades = RadixMap<Version, F64>.new()
  upgrades.put([late], 0.5)
  upgrades.put([early, late], 1.5)
  expect upgrades.entries().map(entry => entry.key) == [[early, late], [late]]
  expect upgrades.rename_prefix([early], []) fails :key_taken([Version { major: 0, minor: 1 }])
}

unique type Ticket { seat: Int }

test "values that can't be copied are moved in and out" {
  var tickets = RadixMap<Char, Ticket>.new()
  expect tickets.put("zoë".char_list(), Ticket { seat: 4 }) is none
  tickets.put_all(tickets.remove_prefix(['z']))
  expect tickets.get("zoë".char_list())?.seat == 4
  expect tickets.extension([]) == "zoë".char_list()
  expect tickets.listing([], '/').first()?.kind is some(:entry(ticket)) and ticket.seat == 4
  expect tickets.remove("zoë".char_list())?.seat == 4 and tickets.is_empty()
}

test "values that can't be copied are renamed, and stay where they are if that's refused" {
  var tickets = RadixMap<Text, Ticket>.new()
  expect tickets.put(["held", "ann"], Ticket { seat: 1 }) is none
  expect tickets.put(["sold", "bo"], Ticket { seat: 2 }) is none
  expect tickets.put(["spare", "bo"], Ticket { seat: 3 }) is none
  expect tickets.rename_prefix(["held"], ["sold"]) == 1
  expect tickets.rename_prefix(["spare"], ["sold"]) fails :key_taken(["sold", "bo"])
  expect tickets.rename_prefix(["sold"], ["used", "today"]) == 2
  expect tickets.entries().map(entry => "{entry.key.join(" ")} {entry.value.seat}")
    == ["spare bo 3", "used today ann 1", "used today bo 2"]
}

test "values can be borrowed" {
  text: Text = "ls=list,rm=remove"
  var aliases = RadixMap<u8, Str>.new()
  for part in text.split(',') {
    (name, meaning) = part.cut('=')
    aliases.put(name, try meaning)
  }

  expect aliases.get("rm") == "remove"
  expect aliases.listing("r", '/').first()?.kind is some(:entry("remove"))
  expect aliases.rename_prefix("rm", "del") == 1 and aliases.get("del") == "remove"
}
