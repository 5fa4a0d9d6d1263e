// A slow model of the cursor. It's just a whole tree and a path, and edits by recursion. It shares
// no code with the package, so that one slip can't change both.
import ../trees { Tree, paths_in }
import ./steps { Answer, Misses, Rearrangement, Step }

pub data Model {
  root: Tree,
  path: List<Int>,
  // The paths of the nodes that have an edit below them and haven't been rebuilt, innermost first.
  waiting: List<List<Int>> = [],
}

pub fn node_at(node: Tree, path: [Int]) -> Tree {
  [index, ..] = path else return node
  node_at(node.children[index], path[1..])
}

pub fn change_at(edit node: Tree, path: [Int], change: fn(edit Tree)) {
  [index, ..] = path else return change(edit node)
  change_at(edit node.children[index], path[1..], change)
}

fn is_within(path: [Int], top: [Int]) -> Bool { path.first_items(top.size) == top }

// Innermost first.
fn ancestors_of(path: [Int]) -> List<List<Int>> {
  List.filled_by(path.size, depth => copy path[..depth]).reversed()
}

// Takes a step, and also returns the paths of the nodes that it should rebuild: one that's given a
// child, and then each ancestor of an edit that the cursor is no longer below.
pub fn Model.predict(edit self, step: Step, subtree: Tree) -> (Answer, List<List<Int>>) {
  start = copy @path
  answer = @apply(step, subtree)
  match step {
    :down(_) | :up | :to_root | :go_to(_) | :left | :right | :next | :skip | :find_next(_) => {}
    :rearrange(_) => {}  // It has noted what's waiting, since it may change those nodes' paths.
    else => @waiting = ancestors_of(start)
  }

  above = ancestors_of(@path)
  var due = @waiting.filter(path => not above.has(path))
  if step is :prepend_child | :append_child { due.insert(0, start) }
  @waiting.retain(path => above.has(path))
  (answer, due)
}

// The paths of the nodes that the last step should also have rebuilt, just to see that they're
// accepted. They're still waiting afterward.
pub fn Model.tried(self, step: Step, answer: Answer) -> List<List<Int>> {
  if step is :rearrange(_) and answer is :moved(true) { @waiting } else { [] }
}

fn Model.go_to(edit self, path: [Int]) -> Bool {
  if not paths_in(@root).any(known => known == path) { return false }
  @path = path
  true
}

fn Model.go_to_first(edit self, matches: fn([Int]) -> Bool) -> Bool {
  paths = paths_in(@root)
  path = paths.first_where(path => matches(path)) else return false
  @go_to(path)
}

fn Model.find_next(edit self, misses: Misses) -> Answer {
  later = paths_in(@root).filter(path => path > @path)
  asked = later.first_items(misses + 1).map(path => node_at(@root, path))
  :searched(later.get(misses) is some(path) and @go_to(path), asked)
}

fn Model.apply(edit self, step: Step, subtree: Tree) -> Answer {
  here = copy @path
  match step {
    :down(index) => return :moved(@go_to(here + [index]))
    :go_to(target) => return :moved(@go_to(target.path_in(@root)))
    :next => return :moved(@go_to_first(path => path > here))
    :skip => return :moved(@go_to_first(path => path > here and not is_within(path, here)))
    :find_next(misses) => return @find_next(misses)
    :rearrange(how) => return :moved(@rearrange(how))
    :to_root => @path = []
    :replace => change_at(edit @root, here, node => node = subtree)
    :prepend_child => change_at(edit @root, here, node => node.children.insert(0, subtree))
    :append_child => change_at(edit @root, here, node => node.children.push(subtree))
    :up | :left | :right if here.is_empty() => return :moved(false)
    _ if here.is_empty() => return :at_root
    else => return @apply_below_root(step, subtree, here[..here.size - 1], here[here.size - 1])
  }

  :done
}

fn Model.apply_below_root(
  edit self,
  step: Step,
  subtree: Tree,
  parent: [Int],
  index: Int,
) -> Answer {
  match step {
    :up => :moved(@go_to(parent))
    :left => :moved(@go_to(parent + [index - 1]))
    :right => :moved(@go_to(parent + [index + 1]))
    :insert_left => {
      change_at(edit @root, parent, node => node.children.insert(index, subtree))
      @path = parent + [index + 1]
      :done
    }
    :insert_right => {
      change_at(edit @root, parent, node => node.children.insert(index + 1, subtree))
      :done
    }
    :remove => @remove(parent, index)
    :remove_and_skip => {
      _ = @remove(parent, index)
      :moved(@go_to_first(path => path >= parent + [index]))
    }
    else => panic("`apply` takes the steps that don't need a parent")
  }
}

fn Model.remove(edit self, parent: [Int], index: Int) -> Answer {
  removed = node_at(@root, @path)
  change_at(edit @root, parent, node => _ = node.children.remove(index))
  if @go_to(parent + [index]) { return :removed(removed, :right) }
  if @go_to(parent + [index - 1]) { return :removed(removed, :left) }
  @path = parent
  :removed(removed, :parent)
}

fn Model.rearrange(edit self, how: Rearrangement) -> Bool {
  index = @path.last() else return false
  parent = copy @path[..@path.size - 1]
  match how {
    :move_to(target, gap) => @move_to(target.path_in(@root), gap)
    :move_earlier => @move_to(parent, index - 1)
    :move_later => @move_to(parent, index + 2)
    :indent => {
      sibling = parent + [index - 1]
      index > 0 and @move_to(sibling, node_at(@root, sibling).children.size)
    }
    :outdent => parent.last() is some(above) and @move_to(parent[..parent.size - 1], above + 1)
  }
}

fn Model.move_to(edit self, parent: [Int], gap: Int) -> Bool {
  from = copy @path
  if not paths_in(@root).any(known => known == parent) or is_within(parent, from) { return false }
  if gap < 0 or gap > node_at(@root, parent).children.size { return false }
  if parent + [gap] == from or parent + [gap - 1] == from { return false }

  // Making the same move in a tree that's labeled by its paths shows where each node ends up.
  tracer = moved(labeled_by_path(@root, []), [], from, parent + [gap])
  @root = moved(@root, [], from, parent + [gap])
  @path = new_path(tracer, from)
  above = ancestors_of(@path)
  old_ancestors = ancestors_of(from).map(path => new_path(tracer, path))
  @waiting = old_ancestors.filter(path => not above.has(path)) + above
  true
}

// Copies the subtree at `at`. It leaves out the node at `from`, and puts it in the gap at `to`.
fn moved(root: Tree, at: [Int], from: [Int], to: [Int]) -> Tree {
  node = node_at(root, at)
  var children = List<Tree>()
  for index in 0..=node.children.size {
    path = at + [index]
    if path == to { children.push(node_at(root, from)) }
    if path != from and index < node.children.size { children.push(moved(root, path, from, to)) }
  }

  Tree { label: node.label, children }
}

fn labeled_by_path(node: Tree, path: [Int]) -> Tree {
  children = List.filled_by(
    node.children.size,
    index => labeled_by_path(node.children[index], path + [index]),
  )

  Tree { label: "{path}", children }
}

fn new_path(tracer: Tree, old_path: [Int]) -> List<Int> {
  [path] = paths_in(tracer).filter(path => node_at(tracer, path).label == "{old_path}")
    else panic("the model lost or doubled a node")
  path
}
