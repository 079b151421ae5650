// A binary tree of sections, each with a summary of its items. The leaves are blocks of items.
//
// Every range that's given to a Tree is inside it, and has at least one item.

import ./span { Span, section_count }
import ./summary { Summary }

pub type Tree { items: List<Int>, sections: List<Summary> }

pub fn Tree.new(take items: List<Int>) -> Tree {
  sections = List.filled(section_count(items.size), Summary.uniform(0, 0))
  var tree = Tree { items, sections }
  if tree.size() > 0 { tree.build(tree.root()) }
  tree
}

fn Tree.build(edit self, span: Span) {
  if not span.is_block() {
    (left, right) = span.halves()
    @build(left)
    @build(right)
  }

  @summarize(span)
}

// Works out a section's summary again from what's directly below it.
fn Tree.summarize(edit self, span: Span) {
  @sections[span.index] = if span.is_block() {
    Summary.of(@items[span.from..span.to])
  } else {
    (left, right) = span.halves()
    Summary.join(@sections[left.index], @sections[right.index])
  }
}

pub fn Tree.size(self) -> Size { @items.size }

fn Tree.root(self) -> Span { Span.root(@size()) }

// Folds a range from left to right. It calls `whole` for each section that's entirely in the range,
// and `single` for the items that are left over at its ends.
pub fn Tree.fold<T: Plain>(
  self,
  from: Size,
  to: Size,
  start: T,
  whole: fn(T, Summary) -> T,
  single: fn(T, Int) -> T,
) -> T {
  @fold_in(@root(), from, to, start, whole, single)
}

fn Tree.fold_in<T: Plain>(
  self,
  span: Span,
  from: Size,
  to: Size,
  start: T,
  whole: fn(T, Summary) -> T,
  single: fn(T, Int) -> T,
) -> T {
  if span.is_within(from, to) { return whole(start, @sections[span.index]) }

  var folded = start
  if span.is_block() {
    for item in @items[max(from, span.from)..min(to, span.to)] { folded = single(folded, item) }
    return folded
  }

  (left, right) = span.halves()
  if from < left.to { folded = @fold_in(left, from, to, folded, whole, single) }
  if to > right.from { folded = @fold_in(right, from, to, folded, whole, single) }
  folded
}
