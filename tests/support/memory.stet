// What the two programs that check memory share: the ways to build a list, and reading the peak.

import unix { Process }

// How a list is built. All but the first leave it with spare room.
pub type Source = exact | grown | reserved | cut | thinned

// Builds a list of `length` items. If it's reserved, cut or thinned, it has `surplus` times the
// room that it needs.
pub fn Source.list(self, length: Int, surplus: Int, item_at: fn(Int) -> Int) -> List<Int> {
  var items = List<Int>()
  match self {
    :exact => items = List.filled(length, 0)
    :grown => while items.size < length { items.push(0) }
    :reserved => {
      items.reserve(length * surplus)
      items.grow_to(length, 0)
    }
    :cut => {
      items = List.filled(length * surplus, 1)
      items.truncate(length)
    }
    :thinned => {
      items = List.filled_by(length * surplus, at => at % surplus)
      items.retain(item => item == 0)
    }
  }

  for at in 0..length { items[at] = item_at(at) }
  items
}

// The most memory that such a list takes.
pub fn Source.list_bytes(self, length: Int, surplus: Int) -> Int {
  8 * length * match self {
    :exact => 1
    :grown => 2
    :reserved | :cut | :thinned => surplus
  }
}

// The program's peak resident size. A peak never falls, so each case needs a run of its own.
pub fn peak_bytes() -> Int {
  :ok(_, _, peak) = Process.resource_usage() else panic("can't read the peak memory")
  peak
}
