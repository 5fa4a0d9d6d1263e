// What edits do to the whole tree.
import ../zipper { AtRoot, ChildrenOf, Rebuild, Zipper }

pub type Edit =
  | replace
  | insert_left
  | insert_right
  | prepend_child
  | append_child
  | remove
  | remove_and_skip

pub fn make_edit<T: Owned + Copy, E>(
  edit cursor: Zipper<T>,
  change: Edit,
  subtree: T,
  children_of: ChildrenOf<T>,
  rebuild: Rebuild<T, E>,
) fails AtRoot | E {
  claim if (old cursor).is_in_step(children_of) { cursor.is_in_step(children_of) }

  match change {
    :replace => cursor.replace(subtree)
    :insert_left => cursor.insert_left(subtree)
    :insert_right => cursor.insert_right(subtree)
    :prepend_child => cursor.prepend_child(subtree, children_of, rebuild)
    :append_child => cursor.append_child(subtree, children_of, rebuild)
    :remove => _ = cursor.remove(rebuild)
    :remove_and_skip => _ = cursor.remove_and_skip(rebuild)
  }
}
