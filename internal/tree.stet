// A binary tree of sections, each with a summary of its items. The leaves are blocks of items.
//
// An update stops at the sections that can take it as a whole, and what's below them goes stale.
// The next update to pass through brings it up to date. A query works out the same values as it
// goes down, without storing them, so that it only needs to read the tree.
//
// Every range that's given to a Tree is inside it, and has at least one item.

import ./section { Change, Pending, Section, nothing_pending }
import ./span { Span, section_count }
import ./summary { Summary }

pub type Tree { items: List<Int>, sections: List<Section> }

pub fn Tree.new(take items: List<Int>) -> Tree {
  sections = List.filled(section_count(items.size), Section.of(Summary.uniform(0, 0)))
  var tree = Tree { items, sections }
  if tree.size() > 0 { tree.build(tree.root()) }
  tree
}

// allow(deep-input): each level halves the span.
fn Tree.build(edit self, span: Span) {
  claim @items == old @items
  claim terminates
  decreases span.size()

  if not span.is_block() {
    (left, right) = span.halves()
    @build(left)
    @build(right)
  }

  @summarize(span)
}

// Works out a section's summary again from what's directly below it.
fn Tree.summarize(edit self, span: Span) {
  summary = if span.is_block() {
    Summary.of(@items[span.from..span.to])
  } else {
    (left, right) = span.halves()
    Summary.join(@sections[left.index].summary, @sections[right.index].summary)
  }

  @sections[span.index] = Section.of(summary)
}

pub fn Tree.size(self) -> Size { @items.size }

fn Tree.root(self) -> Span { Span.root(@size()) }

pub fn Tree.summary(self) -> Summary { @sections[@root().index].summary }

// Asks for the memory on the way to an item. In a large tree each level is a cache miss, but the
// way doesn't depend on what's stored, so all of them can be waited for at once.
fn Tree.prefetch_path(self, position: Size) {
  var span = @root()
  while not span.is_block() {
    decreases span.size()

    (left, right) = span.halves()
    @sections.prefetch(left.index)
    @sections.prefetch(right.index)
    span = if position < left.to { left } else { right }
  }

  for at in span.from..span.to by 8 { @items.prefetch(at) }
}

pub fn Tree.update(edit self, from: Size, to: Size, change: Change) {
  @prefetch_path(from)
  @prefetch_path(to - 1)
  @update_in(@root(), from, to, change)
}

// allow(deep-input): each level halves the span.
fn Tree.update_in(edit self, span: Span, from: Size, to: Size, change: Change) {
  claim @items.size == old @items.size
  claim terminates
  decreases (span.size(), 1)

  summary = @sections[span.index].summary
  if change.spares(summary) { return }
  if span.is_within(from, to) and change.is_direct(summary) {
    @sections[span.index].apply(change, span.size())
  } else {
    @descend(span, from, to, change)
  }
}

// The rule for going below a section. One that's wholly in the range is entered only by a cap that
// reaches its second largest value, or a floor that reaches its second smallest. One that's partly
// in it is entered only if the change could matter there.
spec fn must_descend(change: Change, summary: Summary, is_within: Bool) -> Bool {
  match change {
    :add(_) | :assign(_) => not is_within
    :cap(limit) => if is_within { limit <= summary.second_largest } else { limit < summary.largest }
    :floor(limit) => if is_within {
      limit >= summary.second_smallest
    } else {
      limit > summary.smallest
    }
  }
}

fn Tree.descend(edit self, span: Span, from: Size, to: Size, change: Change) {
  proved require span.index < @sections.size
  proved require must_descend(change, @sections[span.index].summary, span.is_within(from, to))
  claim @items.size == old @items.size
  decreases (span.size(), 0)

  pending = @sections[span.index].pending()
  if span.is_block() {
    for edit item in @items[span.from..span.to] { item = pending.current(item) }
    change.apply_to(edit @items[max(from, span.from)..min(to, span.to)])
  } else {
    (left, right) = span.halves()
    @sections[left.index].catch_up(pending, left.size())
    @sections[right.index].catch_up(pending, right.size())
    if from < left.to { @update_in(left, from, to, change) }
    if to > right.from { @update_in(right, from, to, change) }
  }

  @summarize(span)
}

// Returns a section as it stands now, given that of its parent.
inline fn Tree.current(self, span: Span, parent: Pending) -> Section {
  var section = @sections[span.index]
  section.catch_up(parent, span.size())
  section
}

// Appends the true values of a range's items to `out`.
pub fn Tree.copy_to(self, from: Size, to: Size, edit out: List<Int>) {
  @copy_in(@root(), nothing_pending, from, to, edit out)
}

// allow(deep-input): each level halves the span.
fn Tree.copy_in(self, span: Span, above: Pending, from: Size, to: Size, edit out: List<Int>) {
  claim terminates
  decreases span.size()

  pending = @current(span, above).pending()
  if span.is_block() {
    for item in @items[max(from, span.from)..min(to, span.to)] { out.push(pending.current(item)) }
  } else {
    (left, right) = span.halves()
    if from < left.to { @copy_in(left, pending, from, to, edit out) }
    if to > right.from { @copy_in(right, pending, from, to, edit out) }
  }
}

// Folds a range from left to right. It calls `whole` for each section that's entirely in the range,
// and `single` for the items that are left over at its ends.
pub fn Tree.fold<T: Plain>(
  self,
  from: Size,
  to: Size,
  start: T,
  whole: fn(T, Summary) -> T,
  single: fn(T, Int) -> T,
) -> T {
  @prefetch_path(from)
  @prefetch_path(to - 1)
  @fold_in(@root(), nothing_pending, from, to, start, whole, single)
}

// allow(deep-input): each level halves the span.
fn Tree.fold_in<T: Plain>(
  self,
  span: Span,
  above: Pending,
  from: Size,
  to: Size,
  start: T,
  whole: fn(T, Summary) -> T,
  single: fn(T, Int) -> T,
) -> T {
  claim terminates
  decreases span.size()

  if span.is_within(from, to) { return whole(start, @current(span, above).summary) }

  pending = @current(span, above).pending()
  var folded = start
  if span.is_block() {
    for item in @items[max(from, span.from)..min(to, span.to)] {
      folded = single(folded, pending.current(item))
    }

    return folded
  }

  (left, right) = span.halves()
  if from < left.to {
    folded = @fold_in(left, pending, from, to, folded, whole, single)
  }

  if to > right.from {
    folded = @fold_in(right, pending, from, to, folded, whole, single)
  }

  folded
}
