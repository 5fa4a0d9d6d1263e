import system { FakeLog, FakeStdout }

test "the demo prints the outline as it changes, and then the original" {
  var stdout = FakeStdout.new()
  code = with Console = edit stdout, Log = FakeLog.new() { main() }
  expect code == 0
  expect stdout.out.utf8_lossy() == """
    Edited:
      Trip
        Pack
          Boots
          Map
    Rearranged:
      Trip
        Map
        Pack
        Boots
    Undone:
      Trip
        Pack
          Boots
        Map
        DONE Book
          Train

    """
}

test "the last heading can be indented, but not the root or the first" {
  var cursor = Zipper.new(heading("Trip", [heading("Pack"), heading("Map")]))
  expect not cursor.indent(children_of, rebuild)
  expect seek(edit cursor, "Pack") and not cursor.indent(children_of, rebuild)
  expect seek(edit cursor, "Map") and cursor.indent(children_of, rebuild)
  expect cursor.tree(rebuild) == heading("Trip", [heading("Pack", [heading("Map")])])
}

test "a heading can be dragged under another, but not under itself" {
  var cursor = Zipper.new(heading("Trip", [heading("Pack", [heading("Boots")]), heading("Day")]))
  expect not drag(edit cursor, from: [0], parent: [0, 0], gap: 0)
  expect not drag(edit cursor, from: [2], parent: [], gap: 0)
  expect drag(edit cursor, from: [0], parent: [1], gap: 0) and cursor.focus.title == "Pack"
  expect cursor.tree(rebuild)
    == heading("Trip", [heading("Day", [heading("Pack", [heading("Boots")])])])
}
