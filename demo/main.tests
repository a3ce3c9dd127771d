import system { FakeLog, FakeStdout }

test "packets follow the longest route, commands come in pages, and paths complete and are renamed" {
  var stdout = FakeStdout.new()
  with Console = edit stdout, Log = FakeLog.new() { main() }
  expect stdout.out.utf8_lossy().lines() == [
    "10.1.2.3 goes to the lab, by a /16 route",
    "10.9.2.3 goes to the office, by a /8 route",
    "The link is down, and 2 routes with it",
    "10.1.2.3 goes to the internet, by a /0 route",
    "The link is back",
    "10.1.2.3 goes to the lab, by a /16 route",
    "6 commands start with g",
    "  gcc gdb git gitk",
    "gpg is installed",
    "  gpg grep gzip",
    "Tab turns pr into projects/",
    "  projects/notes.txt (120 bytes), projects/radix/ (2 files)",
    "  projects/shell/ (1 file)",
    "Tab turns projects/r into projects/radix/",
    "  projects/radix/README.md (7,400 bytes), projects/radix/tree/ (1 file)",
    "Nothing starts with src",
    "Renamed projects/radix/ to archive/radix/, with 2 files",
    "Tab turns a into archive/radix/",
    "  archive/radix/README.md (7,400 bytes), archive/radix/tree/ (1 file)",
    "Can't rename projects/radix/ to archive/radix/: there's no such folder",
    "Can't rename projects/shell/ to archive/radix/: that would overwrite archive/radix/README.md",
  ]
}
