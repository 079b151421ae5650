// Laws about one section: if its summary is true of its items, then it still is after a join, or
// after a change that's applied to the summary alone. This file is only here for its proofs.

import ./internal/section { Change, Section }
import ./internal/summary { Summary, describes }

pub proof fn joining_is_exact(left: Summary, right: Summary, lefts: [Int], rights: [Int]) {
  require describes(left, lefts), describes(right, rights)
  claim if Summary.join(left, right) returns joined { describes(joined, lefts + rights) }
}

pub fn add_whole(edit section: Section, amount: Int, items: [Int]) {
  proved require describes(section.summary, items)
  proved require every item in items { Int.min_value() <= item + amount <= Int.max_value() }
  claim describes(section.summary, items.map(item => item + amount))

  section.apply(:add(amount), items.size)
}

pub fn assign_whole(edit section: Section, value: Int, items: [Int]) {
  proved require items.size > 0
  claim describes(section.summary, items.map(_ => value))

  section.apply(:assign(value), items.size)
}

pub fn cap_whole(edit section: Section, limit: Int, items: [Int]) {
  proved require describes(section.summary, items)
  proved require Change.cap(limit).is_direct(section.summary)
  claim describes(section.summary, items.map(item => min(item, limit)))

  proof capped_sum(items, section.summary.largest, limit)
  if not Change.cap(limit).spares(section.summary) { section.apply(:cap(limit), items.size) }
}

pub fn floor_whole(edit section: Section, limit: Int, items: [Int]) {
  proved require describes(section.summary, items)
  proved require Change.floor(limit).is_direct(section.summary)
  claim describes(section.summary, items.map(item => max(item, limit)))

  proof floored_sum(items, section.summary.smallest, limit)
  if not Change.floor(limit).spares(section.summary) { section.apply(:floor(limit), items.size) }
}

proof fn capped_sum(items: [Int], top: Int, limit: Int) {
  claim if limit <= top and every item in items { item == top or item < limit } {
    items.map(item => min(item, limit)).sum() == items.sum() - (top - limit) * items.count_of(top)
  }

  if items.size > 0 { capped_sum(items[..items.size - 1], top, limit) }
}

proof fn floored_sum(items: [Int], bottom: Int, limit: Int) {
  claim if limit >= bottom and every item in items { item == bottom or item > limit } {
    items.map(item => max(item, limit)).sum()
      == items.sum() + (limit - bottom) * items.count_of(bottom)
  }

  if items.size > 0 { floored_sum(items[..items.size - 1], bottom, limit) }
}
