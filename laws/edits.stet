// What edits do to the whole tree.
import ../zipper { AtRoot, ChildrenOf, Rebuild, Zipper }
import ./plain {
  children_at, is_ordinary, node_at, parent_path, rebuilt, with_children_at, with_node_at,
}

pub type Edit =
  | replace
  | insert_left
  | insert_right
  | prepend_child
  | append_child
  | remove
  | remove_and_skip

// The tree after an edit at a path, or none if that's impossible or `rebuild` refuses it.
spec fn edited<T: Owned + Copy, E>(
  root: T,
  path: [Int],
  change: Edit,
  subtree: T,
  children_of: ChildrenOf<T>,
  rebuild: Rebuild<T, E>,
) -> T? {
  children = children_at(root, path, children_of)
  match change {
    :replace => return with_node_at(root, path, subtree, children_of, rebuild)
    :prepend_child =>
      return with_children_at(root, path, [subtree] + children, children_of, rebuild)
    :append_child => return with_children_at(root, path, children + [subtree], children_of, rebuild)
    :insert_left | :insert_right | :remove | :remove_and_skip => {}
  }

  index = try path.last()
  siblings = children_at(root, parent_path(path), children_of)
  if index < 0 or index >= siblings.size { return none }

  in_its_place: [T] = match change {
    :insert_left => [subtree, siblings[index]]
    :insert_right => [siblings[index], subtree]
    else => []
  }

  changed = siblings[..index] + in_its_place + siblings[index + 1..]
  with_children_at(root, parent_path(path), changed, children_of, rebuild)
}

pub fn make_edit<T: Owned + Copy, E>(
  edit cursor: Zipper<T>,
  change: Edit,
  subtree: T,
  children_of: ChildrenOf<T>,
  rebuild: Rebuild<T, E>,
) fails AtRoot | E {
  claim if (old cursor).is_in_step(children_of) { cursor.is_in_step(children_of) }

  // An edit does to the whole tree what plain recursion would, and only fails if that would.
  claim if (old cursor).ordinary_tree(children_of, rebuild) is some(before) {
    identical(
      if succeeds { cursor.whole(rebuild) } else { none },
      edited(before, old cursor.path(), change, subtree, children_of, rebuild),
    )
  }

  proof if cursor.ordinary_tree(children_of, rebuild) is some(before) {
    zipper.edits_reach_tree(cursor, before, children_of, rebuild)

    // The two removals claim what they leave in these terms, so the prover needn't open them.
    prove identical(
      cursor.without_focus(rebuild),
      edited(before, cursor.path(), :remove, subtree, children_of, rebuild),
    )
  }

  match change {
    :replace => cursor.replace(subtree)
    :insert_left => cursor.insert_left(subtree)
    :insert_right => cursor.insert_right(subtree)
    :prepend_child => cursor.prepend_child(subtree, children_of, rebuild)
    :append_child => cursor.append_child(subtree, children_of, rebuild)
    :remove => _ = cursor.remove(rebuild)
    :remove_and_skip => _ = cursor.remove_and_skip(rebuild)
  }
}

// The harm that an edit must never do, whatever `edited` says: to disturb another branch. Each
// subtree that hangs off the way to the node that's changed is as it was. That node is the focus,
// or its parent if the edit adds or removes a sibling.
pub proof fn other_branches_are_spared<T: Owned + Copy, E>(
  before: T,
  path: [Int],
  change: Edit,
  subtree: T,
  children_of: ChildrenOf<T>,
  rebuild: Rebuild<T, E>,
) {
  spec changed = if change is :replace | :prepend_child | :append_child {
    path
  } else {
    parent_path(path)
  }

  claim if is_ordinary(children_of, rebuild)
      and edited(before, path, change, subtree, children_of, rebuild) is some(after) {
    agree_beside(before, after, changed, children_of)
  }

  prove every node: T {
    if is_ordinary(children_of, rebuild)
        and with_node_at(before, changed, node, children_of, rebuild) is some(after) {
      agree_beside(before, after, changed, children_of)
    }
  } by {
    if is_ordinary(children_of, rebuild)
        and with_node_at(before, changed, node, children_of, rebuild) is some(after) {
      only_the_path_changes(before, after, changed, node, children_of, rebuild)
    }
  }
}

// Whether two trees have the same siblings beside each node that a path goes through.
spec fn agree_beside<T: Owned + Copy>(a: T, b: T, path: [Int], children_of: ChildrenOf<T>) -> Bool {
  decreases path.size

  index = path.last() else return true
  above = parent_path(path)
  in_a = children_at(a, above, children_of)
  in_b = children_at(b, above, children_of)
  0 <= index < in_a.size
    and in_b.size == in_a.size
    and identical(in_a.without(index), in_b.without(index))
    and agree_beside(a, b, above, children_of)
}

proof fn only_the_path_changes<T: Owned + Copy, E>(
  before: T,
  after: T,
  path: [Int],
  subtree: T,
  children_of: ChildrenOf<T>,
  rebuild: Rebuild<T, E>,
) {
  require is_ordinary(children_of, rebuild)
  require identical(with_node_at(before, path, subtree, children_of, rebuild), some(after))
  decreases path.size

  claim identical(node_at(after, path, children_of), some(subtree))
  claim agree_beside(before, after, path, children_of)

  if path.last() is some(index)
      and node_at(before, parent_path(path), children_of) is some(parent) {
    if rebuilt(parent, children_of(parent).with_item_at(index, subtree), rebuild) is some(changed) {
      only_the_path_changes(before, after, parent_path(path), changed, children_of, rebuild)
    }
  }
}
