// What each node counts as inside. A popup is inside the node that opened it, as well as where it's
// mounted.

part popups_spec, popups_lemmas

import ./ids { Ids, first_with_id }
import ./tree { Tree, within_passes_outward }

pub type Popups {
  // This node, and those that it's mounted in, count as having no opener.
  pub readonly detached: Size?,

  openers: List<Size?>,           // For each node, the one that opened it.
  opened: Map<Size, List<Size>>,  // For each opener, its popups.
}

pub fn Popups.new(tree: Tree, ids: Ids, detached: Size? = none) -> Popups {
  proved require ids.describes(tree)
  proved require if detached is some(at) { at < tree.size() }
  claim result.describes(tree) and result.detached == detached

  openers = openers_of(tree, ids, detached)
  var opened = Map<Size, List<Size>>()
  for popup, opener in openers {
    if opener is some(at) { opened.get_or_insert(at, []).push(popup) }
  }

  Popups { detached, openers, opened }
}

fn openers_of(tree: Tree, ids: Ids, detached: Size?) -> List<Size?> {
  proved require ids.describes(tree)
  proved require if detached is some(at) { at < tree.size() }
  claim result.size == tree.size()
  claim every at, opener in result { opener == opener_of(tree, detached, at) }

  List.filled_by(tree.size(), at => {
    opener = try ids.first(try tree.node(at).opened_by)
    is_detached = detached is some(inner) and tree.holds(at, inner)

    // A panel outlives the menu that opened it, and is then no longer inside that.
    if is_detached or (tree.is_hidden(opener) and not tree.is_hidden(at)) { none } else { opener }
  })
}

pub fn Popups.is_popup(self, at: Size) -> Bool { @openers[at] is not none }

// For each node, whether it counts as inside a node that's marked. Its own mark only counts if
// popups go round in a circle.
pub fn Popups.which_are_inside(self, tree: Tree, marks: [Bool]) -> List<Bool> {
  proved require marks.size == tree.size() and @describes(tree)
  claim result.size == tree.size()
  claim every at in 0..tree.size() {
    result[at] == any outer in 0..tree.size() {
      marks[outer] and counts_as_inside(tree, @detached, at, outer)
    }
  }

  covered = @spread(tree, marks)
  List.filled_by(tree.size(), at => {
    (tree.parent(at) is some(parent) and covered[parent])
      or (@openers[at] is some(opener) and covered[opener])
  })
}

// For each node, whether it's marked, or counts as inside a node that is. Each node is covered
// once, however the popups are chained.
pub fn Popups.spread(self, tree: Tree, marks: [Bool]) -> List<Bool> {
  proved require marks.size == tree.size() and @describes(tree)
  claim terminates
  claim result.size == tree.size()
  claim every at in 0..tree.size() { result[at] == is_within_marked(tree, @detached, marks, at) }

  var covered = List.filled(tree.size(), false), pending = List<Size>()
  for source, is_marked in marks {
    invariant pending.is_empty() and @is_partly_spread(tree, marks, covered, pending)

    if is_marked { pending.push(source) }
    proof is_within_itself(tree, @detached, source)
    while pending.pop() is some(top) {
      decreases (covered.count(each => not each), pending.size)
      invariant @is_partly_spread(tree, marks, covered, pending)
      invariant every done in 0..=source { not marks[done] or covered[done] or pending.has(done) }
      invariant every next in pending {
        next < tree.size() and is_marked and counts_as_within(tree, @detached, next, source)
      }

      pending += @cover(tree, edit covered, top, proof_only(source))
    }
  }

  prove every at in 0..tree.size() {
    every outer in 0..tree.size() {
      if marks[outer] and counts_as_within(tree, @detached, at, outer) { covered[at] }
    }
  } by {
    covers_all_within(tree, @detached, covered, at, outer)
  }

  covered
}

// Covers `top` and all that's mounted in it, which count as within `source`. Returns the popups
// that the newly covered nodes opened.
fn Popups.cover(
  self,
  tree: Tree,
  edit covered: List<Bool>,
  top: Size,
  source: ProofOnly<Size>,
) -> List<Size> {
  proved require @describes(tree) and top < tree.size() and covers_descendants(tree, covered)
  proved require counts_as_within(tree, @detached, top, source)
  claim terminates
  claim covers_descendants(tree, covered) and covered[top]
  claim every at, now in covered {
    now == (old covered)[at] or (now and counts_as_within(tree, @detached, at, source))
  }

  claim every popup in result {
    popup < tree.size() and counts_as_within(tree, @detached, popup, source)
  }

  claim every popup, opener in @openers {
    if opener is some(at) and covered[at] != (old covered)[at] { result.has(popup) }
  }

  claim covered.count(each => not each) + min(result.size, 1)
    <= (old covered).count(each => not each)

  var popups = List<Size>(), at = top
  end = tree.end(top)
  while at < end {
    decreases end - at
    invariant every i, now in covered { now == (top <= i < min(at, end) or (old covered)[i]) }

    if not covered[at] {
      proof mounted_counts_as_within(tree, @detached, at, top, source)
      covered[at] = true
      if @opened.get(at) is some(opened) {
        prove every popup in opened { counts_as_within(tree, @detached, popup, source) } by {
          within_by_one_step(tree, @detached, popup, source)
        }

        popups.extend(opened)
      }

      at += 1
    } else {
      at = tree.end(at)
    }
  }

  prove every outer in top..end {
    every i in 0..tree.size() {
      if tree.is_within(i, outer) { tree.is_within(i, top) }
    }
  } by {
    within_passes_outward(tree, i, outer, top)
  }

  popups
}
