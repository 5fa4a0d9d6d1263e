// What `==` says of two cursors.
import ../zipper { ChildrenOf, Rebuild, Zipper }

// Passing over the inherited ancestors gives the answer that comparing every one would.
pub fn compare<T: Owned + Copy + Equal, E>(
  a: Zipper<T>,
  b: Zipper<T>,
  children_of: ChildrenOf<T>,
  rebuild: Rebuild<T, E>,
) -> Bool {
  spec both_are_in_step = a.is_in_step(children_of) and b.is_in_step(children_of)

  claim if both_are_in_step { result == a.is_like(b) }

  // The harm that `==` must never do: to call two cursors equal though their trees or places
  // differ.
  claim if both_are_in_step and result {
    identical(a.focus, b.focus)
      and a.path() == b.path()
      and identical(a.whole(rebuild), b.whole(rebuild))
      and identical(a.ahead(), b.ahead())
  }

  proof if a.is_like(b) { zipper.like_cursors_agree(a, b, rebuild) }
  a == b
}
