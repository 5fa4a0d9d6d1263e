// An outliner. It rearranges headings, and keeps an earlier cursor in order to undo that.
import zipper { Zipper }

// The subheadings are Frozen, so that copying a heading doesn't copy all that's below it.
data Heading { title: Text, subheadings: Frozen<List<Heading>> }

fn heading(title: Str, take subheadings: List<Heading> = []) -> Heading {
  Heading { title, subheadings: Frozen.of(subheadings) }
}

fn children_of(node: Heading) -> List<Heading> { node.subheadings.value }
fn rebuild(node: Heading, take children: List<Heading>) -> Heading { heading(node.title, children) }

// Walks on to a heading. Returns false if the walk ends first.
fn seek(edit cursor: Zipper<Heading>, title: Str) -> Bool {
  while cursor.focus.title != title {
    if not cursor.next(children_of, rebuild) { return false }
  }

  true
}

// Moves a heading under the one before it, and stays on that one. Returns false if there's none.
fn indent(edit cursor: Zipper<Heading>) -> Bool {
  if not (cursor.path().last() is some(index) and index > 0) { return false }

  removal = cursor.remove(rebuild)
  if removal.landing is :right { _ = cursor.left() }
  cursor.append_child(removal.subtree, children_of, rebuild)
  true
}

// Removes each finished heading from the focus onward, along with its subheadings.
fn remove_finished(edit cursor: Zipper<Heading>) {
  var has_more = true
  while has_more {
    has_more = if cursor.focus.title.starts_with("DONE") {
      cursor.remove_and_skip(rebuild)
    } else {
      cursor.next(children_of, rebuild)
    }
  }
}

fn print(caption: Str, outline: Heading) {
  Console.print(caption)
  var cursor = Zipper.new(outline)
  loop {
    Console.print("  ".repeat(cursor.depth() + 1) + cursor.focus.title)
    if not cursor.next(children_of, rebuild) { break }
  }
}

fn main() {
  var cursor = Zipper.new(heading("Trip", [
    heading("Pack", [heading("Boots")]),
    heading("Map"),
    heading("DONE Book", [heading("Train")]),
  ]))

  undo = copy cursor
  if seek(edit cursor, "Map") { _ = indent(edit cursor) }
  remove_finished(edit cursor)
  print("Edited:", cursor.tree(rebuild))
  print("Undone:", undo.tree(rebuild))
}
