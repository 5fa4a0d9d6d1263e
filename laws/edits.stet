// What edits do to the whole tree.
import ../zipper { AtRoot, ChildrenOf, Rebuild, Zipper }
import ./plain { children_at, is_lawful, parent_path, with_children_at, with_node_at }

pub type Edit =
  | replace
  | insert_left
  | insert_right
  | prepend_child
  | append_child
  | remove
  | remove_and_skip

// The tree after an edit at a path, or none if that's impossible or `rebuild` refuses it.
spec fn edited<T: Owned + Copy, E>(
  root: T,
  path: [Int],
  change: Edit,
  subtree: T,
  children_of: ChildrenOf<T>,
  rebuild: Rebuild<T, E>,
) -> T? {
  children = children_at(root, path, children_of)
  match change {
    :replace => return with_node_at(root, path, subtree, children_of, rebuild)
    :prepend_child =>
      return with_children_at(root, path, [subtree] + children, children_of, rebuild)
    :append_child => return with_children_at(root, path, children + [subtree], children_of, rebuild)
    :insert_left | :insert_right | :remove | :remove_and_skip => {}
  }

  index = try path.last()
  siblings = children_at(root, parent_path(path), children_of)
  if index < 0 or index >= siblings.size { return none }

  in_its_place: [T] = match change {
    :insert_left => [subtree, siblings[index]]
    :insert_right => [siblings[index], subtree]
    else => []
  }

  changed = siblings[..index] + in_its_place + siblings[index + 1..]
  with_children_at(root, parent_path(path), changed, children_of, rebuild)
}

pub fn make_edit<T: Owned + Copy, E>(
  edit cursor: Zipper<T>,
  change: Edit,
  subtree: T,
  children_of: ChildrenOf<T>,
  rebuild: Rebuild<T, E>,
) fails AtRoot | E {
  claim if (old cursor).is_in_step(children_of) { cursor.is_in_step(children_of) }

  // An edit does to the whole tree what plain recursion would, and only fails if that would.
  claim if is_lawful(children_of, rebuild)
      and (old cursor).is_in_step(children_of)
      and (old cursor).whole(rebuild) is some(before) {
    identical(
      if succeeds { cursor.whole(rebuild) } else { none },
      edited(before, old cursor.path(), change, subtree, children_of, rebuild),
    )
  }

  proof if is_lawful(children_of, rebuild)
      and cursor.is_in_step(children_of)
      and cursor.whole(rebuild) is some(before) {
    zipper.edits_reach_tree(cursor, before, children_of, rebuild)
  }

  match change {
    :replace => cursor.replace(subtree)
    :insert_left => cursor.insert_left(subtree)
    :insert_right => cursor.insert_right(subtree)
    :prepend_child => cursor.prepend_child(subtree, children_of, rebuild)
    :append_child => cursor.append_child(subtree, children_of, rebuild)
    :remove => _ = cursor.remove(rebuild)
    :remove_and_skip => _ = cursor.remove_and_skip(rebuild)
  }
}
