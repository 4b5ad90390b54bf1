// Which nodes are inside others, if each step outward is to a node's parent or to its opener. It's
// up to the caller which openers count.

part nesting_spec, nesting_lemmas

import ./tree { Tree, within_passes_outward }

pub type Nesting {
  pub readonly openers: List<Size?>,  // For each node, the one that opened it.
  opened: Map<Size, List<Size>>,      // For each opener, its popups.
}

pub fn Nesting.new(take openers: List<Size?>) -> Nesting {
  proved require every opener in openers {
    if opener is some(at) { at < openers.size }
  }

  claim result.openers == old openers and result.is_complete(result.openers.size)

  var opened = Map<Size, List<Size>>()
  for popup, opener in openers {
    if opener is some(at) { opened.get_or_insert(at, []).push(popup) }
  }

  Nesting { openers, opened }
}

// For each node, whether it's inside a node that's marked. Its own mark only counts if popups go
// round in a circle.
pub fn Nesting.which_are_inside(self, tree: Tree, marks: [Bool]) -> List<Bool> {
  proved require marks.size == tree.size() and @is_complete(tree.size())
  claim result.size == tree.size()
  claim every at in 0..tree.size() {
    result[at]
      == any outer in 0..tree.size() { marks[outer] and is_inside_by(tree, @openers, at, outer) }
  }

  covered = @spread(tree, marks)
  List.filled_by(tree.size(), at => {
    (tree.parent(at) is some(parent) and covered[parent])
      or (@openers[at] is some(opener) and covered[opener])
  })
}

// For each node, whether it's marked, or is inside a node that is. Each node is covered once,
// however the popups are chained.
pub fn Nesting.spread(self, tree: Tree, marks: [Bool]) -> List<Bool> {
  proved require marks.size == tree.size() and @is_complete(tree.size())
  claim terminates
  claim result.size == tree.size()
  claim every at in 0..tree.size() { result[at] == is_within_marked(tree, @openers, marks, at) }

  var covered = List.filled(tree.size(), false), pending = List<Size>()
  for source, is_marked in marks {
    invariant pending.is_empty() and @is_partly_spread(tree, marks, covered, pending)

    if is_marked { pending.push(source) }
    proof is_within_itself(tree, @openers, source)
    while pending.pop() is some(top) {
      decreases (covered.count(each => not each), pending.size)
      invariant @is_partly_spread(tree, marks, covered, pending)
      invariant every done in 0..=source { not marks[done] or covered[done] or pending.has(done) }
      invariant every next in pending {
        next < tree.size() and is_marked and is_within_by(tree, @openers, next, source)
      }

      pending += @cover(tree, edit covered, top, proof_only(source))
    }
  }

  prove every at in 0..tree.size() {
    every outer in 0..tree.size() {
      if marks[outer] and is_within_by(tree, @openers, at, outer) { covered[at] }
    }
  } by {
    covers_all_within(tree, @openers, covered, at, outer)
  }

  covered
}

// Covers `top` and all that's mounted in it, which are within `source`. Returns the popups that
// the newly covered nodes opened.
fn Nesting.cover(
  self,
  tree: Tree,
  edit covered: List<Bool>,
  top: Size,
  source: ProofOnly<Size>,
) -> List<Size> {
  proved require @is_complete(tree.size())
    and top < tree.size()
    and covers_descendants(tree, covered)
  proved require is_within_by(tree, @openers, top, source)
  claim terminates
  claim covers_descendants(tree, covered) and covered[top]
  claim every at, now in covered {
    now == (old covered)[at] or (now and is_within_by(tree, @openers, at, source))
  }

  claim every popup in result {
    popup < tree.size() and is_within_by(tree, @openers, popup, source)
  }

  claim every popup, opener in @openers {
    if opener is some(at) and covered[at] != (old covered)[at] { result.has(popup) }
  }

  claim covered.count(each => not each) + min(result.size, 1)
    <= (old covered).count(each => not each)

  var popups = List<Size>(), at = top
  end = tree.end(top)
  while at < end {
    decreases end - at
    invariant every i, now in covered { now == (top <= i < min(at, end) or (old covered)[i]) }

    if not covered[at] {
      proof mounted_is_within(tree, @openers, at, top, source)
      covered[at] = true
      if @opened.get(at) is some(opened) {
        prove every popup in opened { is_within_by(tree, @openers, popup, source) } by {
          within_by_one_step(tree, @openers, popup, source)
        }

        popups.extend(opened)
      }

      at += 1
    } else {
      at = tree.end(at)
    }
  }

  prove every outer in top..end {
    every i in 0..tree.size() {
      if tree.is_within(i, outer) { tree.is_within(i, top) }
    }
  } by {
    within_passes_outward(tree, i, outer, top)
  }

  popups
}
