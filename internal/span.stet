// The shape of the tree: which items each section covers, and where it's stored.

// A section of up to this many items isn't divided. Scanning them is faster than following a few
// more levels of the tree, and the tree takes far less memory.
pub const block_size = 32

// The section that's stored at `index` covers the items `from..to`.
pub data Span { index: Size, from: Size, to: Size } where from <= to

pub fn section_count(item_count: Size) -> Size { max(2 * item_count.ceil_div(block_size) - 1, 0) }

pub fn Span.root(item_count: Size) -> Span { Span { index: 0, from: 0, to: item_count } }

pub fn Span.size(self) -> Size { @to - @from }

pub fn Span.is_block(self) -> Bool { @size() <= block_size }

pub fn Span.is_within(self, from: Int, to: Int) -> Bool { from <= @from and @to <= to }

// Divides a span between two blocks. No other span is divided at the same place, so the place also
// says where the halves are stored, side by side and with no gaps in the list.
pub inline fn Span.halves(self) -> (Span, Span) {
  require not @is_block()
  claim result.0.size() < @size() and result.1.size() < @size()

  block = (@from + @to + block_size - 1) / (2 * block_size)
  middle = block * block_size
  (
    Span { index: 2 * block - 1, from: @from, to: middle },
    Span { index: 2 * block, from: middle, to: @to },
  )
}
