// Makes a list ready for a tree, which keeps it as its own storage. The tree pads it to a whole
// number of blocks, so it should have room for that padding, and no more.

import ./block { block_size }
import ./word { Word, fits }

// A list may have any amount of spare room. Nothing tells how much, and only a copy gets rid of it,
// which briefly doubles the items. Up to this size that stays under 200 MB. A longer list of large
// items is kept as it is, since it may be most of the memory that there is.
const max_refitted_size = 12_000_000

fn padded_size(size: Size) -> Int { size.round_up(block_size) }

// Left to itself, a full list would double its room to take the padding.
fn reserve_padding<T: Word>(edit words: List<T>) {
  claim words == old words

  words.reserve_exact(padded_size(words.size) - words.size)
}

// Fills up the last block with copies of `last`.
pub inline fn pad<T: Word>(edit words: List<T>, last: T) {
  proved require words.size <= 1 << 48

  reserve_padding(edit words)
  words.grow_to(padded_size(words.size), last)
}

// Returns the items in 32 bits. It takes the list so that it's freed before the tree is built.
pub simd fn narrowed(take items: List<Int>) -> List<i32> {
  proved require every number in items { fits<i32>(number) }
  claim result.size == items.size and every at in 0..items.size { result[at] == items[at] }

  var narrow = List<i32>()
  narrow.reserve(padded_size(items.size))
  for number in items { narrow.push(i32(number)) }
  narrow
}

// Returns the items in a list with no room beyond its padding, unless they're too many to copy.
//
// A single copy would leave a gap in memory where the caller's list was, too small for the next
// array if that's any longer. Such gaps can take as much memory as the items. So the items move out
// of the list, and then back into the gap that it leaves.
pub fn refitted(take items: List<Int>) -> List<Int> {
  claim result == items

  if items.size > max_refitted_size { return items }
  room = padded_size(items.size)

  // This makes sure that the list's gap will be large enough for the result.
  reserve_padding(edit items)

  // The items wait in a list whose room is a power of two, so that its own gap suits the next
  // array.
  waiting = moved_to_new_list(items, room: 1 << room.bit_width())
  moved_to_new_list(waiting, room)
}

// This takes the list so that it's freed as soon as it has been copied.
fn moved_to_new_list(take items: List<Int>, room: Int) -> List<Int> {
  claim result == items

  var moved = List<Int>()
  moved.reserve_exact(room)
  moved.extend(items)
  moved
}
