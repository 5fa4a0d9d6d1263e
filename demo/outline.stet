// An outliner. It rearranges headings, and keeps an earlier cursor in order to undo that.
import zipper { Zipper }

// The subheadings are Frozen, so that copying a heading doesn't copy all that's below it.
data Heading { title: Text, subheadings: Frozen<List<Heading>> }

fn heading(title: Str, take subheadings: List<Heading> = []) -> Heading {
  Heading { title, subheadings: Frozen.of(subheadings) }
}

fn children_of(node: Heading) -> List<Heading> { node.subheadings.value }
fn rebuild(node: Heading, take children: List<Heading>) -> Heading { heading(node.title, children) }

// Walks on to the next heading with this title. Returns false if there isn't one.
fn seek(edit cursor: Zipper<Heading>, title: Str) -> Bool {
  cursor.find_next(node => node.title == title, children_of, rebuild)
}

// Drags the heading at one path to a gap under another, as a mouse would. Returns false if either
// isn't there, or the heading can't be dropped there.
fn drag(edit cursor: Zipper<Heading>, from: [Int], parent: [Int], gap: Int) -> Bool {
  cursor.go_to(from, children_of, rebuild) and cursor.move_to(parent, gap, children_of, rebuild)
}

// Removes each finished heading from the focus onward, along with its subheadings.
fn remove_finished(edit cursor: Zipper<Heading>) {
  var has_more = true
  while has_more {
    has_more = if cursor.focus.title.starts_with("DONE") {
      cursor.remove_and_skip(rebuild)
    } else {
      cursor.next(children_of, rebuild)
    }
  }
}

fn print(caption: Str, outline: Heading) {
  Console.print(caption)
  var cursor = Zipper.new(outline)
  loop {
    Console.print("  ".repeat(cursor.depth() + 1) + cursor.focus.title)
    if not cursor.next(children_of, rebuild) { break }
  }
}

fn main() {
  var cursor = Zipper.new(heading("Trip", [
    heading("Pack", [heading("Boots")]),
    heading("Map"),
    heading("DONE Book", [heading("Train")]),
  ]))

  undo = copy cursor
  if seek(edit cursor, "Map") { _ = cursor.indent(children_of, rebuild) }
  remove_finished(edit cursor)
  print("Edited:", cursor.tree(rebuild))

  // Each of these leaves the cursor on the heading that it moved, so they can follow one another.
  if drag(edit cursor, from: [0, 0], parent: [], gap: 0) { _ = cursor.move_later(rebuild) }
  if cursor.go_to([0, 0], children_of, rebuild) and cursor.outdent(rebuild) {
    _ = cursor.move_earlier(rebuild)
  }

  print("Rearranged:", cursor.tree(rebuild))
  print("Undone:", undo.tree(rebuild))
}
