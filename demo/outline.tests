import system { FakeLog, FakeStdout }

test "the demo prints the edited outline, and then the original" {
  var stdout = FakeStdout.new()
  code = with Console = edit stdout, Log = FakeLog.new() { main() }
  expect code == 0
  expect stdout.out.utf8_lossy() == """
    Edited:
      Trip
        Pack
          Boots
          Map
    Undone:
      Trip
        Pack
          Boots
        Map
        DONE Book
          Train

    """
}

test "the last heading can be indented, but not the root or the first" {
  var cursor = Zipper.new(heading("Trip", [heading("Pack"), heading("Map")]))
  expect not indent(edit cursor)
  expect seek(edit cursor, "Pack") and not indent(edit cursor)
  expect seek(edit cursor, "Map") and indent(edit cursor)
  expect cursor.tree(rebuild) == heading("Trip", [heading("Pack", [heading("Map")])])
}
