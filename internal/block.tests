import random
import ./section_laws { scan }
import ./summary { by_sorting, summary_at }
import ../tests/draws { Values }

fn check_summary<T: Word>(values: Values, seed: u64) {
  var rng = random.new(seed)
  var block = Block { items: [values.draw_word<T>(edit rng); block_size] }
  for _ in 0..40 {
    digest = block.digest()
    expected = by_sorting(block.items.map(item => item.int()))
    expect scan(block) == expected
    for at in 0..row_size by 2 {
      expect summary_at(digest, at, block.mean(), block_size) == expected
    }

    block.items[rng.below(block_size)] = values.draw_word<T>(edit rng)
  }
}

test "a block's summary agrees with sorting its items" (values: Values, seed: u64) {
  check_summary<i32>(values, seed)
  check_summary<Int>(values, seed)
}

test "a change touches only the items in its range" (run: Run) {
  var block = Block { items: [i32(1); block_size] }
  block.change(run, (_, item) => item + 1)
  for at, item in block.items {
    expect item == if run.first <= at < run.end { 2 } else { 1 }
  }
}
