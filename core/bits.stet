// Reads some numbers of one length as a string of bits, highest first. The claims about bytes are
// written in these terms. Nothing here is compiled.

pub spec data Bits { items: List<Int>, item_bits: Int }

// Beyond the last item, every bit is 0.
pub spec fn Bits.at(self, place: Int) -> Int {
  opaque

  claim 0 <= result <= 1

  if @item_bits <= 0 or place < 0 { return 0 }
  (max(@items.get(place / @item_bits) else 0, 0) >> (@item_bits - 1 - place % @item_bits)) % 2
}

// The number that a few of the bits make.
pub spec fn Bits.value(self, first: Int, count: Int) -> Int {
  claim result >= 0

  if count <= 0 { 0 } else { 2 * @value(first, count - 1) + @at(first + count - 1) }
}

pub spec fn of_bytes(bytes: [u8]) -> Bits {
  opaque

  claim result.item_bits == 8 and result.items.size == bytes.size and result.fit()
  claim every at in 0..bytes.size { result.items[at] == bytes[at] }

  Bits { items: bytes.map(byte => Int(byte)), item_bits: 8 }
}

pub spec fn Bits.fit(self) -> Bool {
  @item_bits > 0 and every item in @items { 0 <= item < 1 << @item_bits }
}

pub proof fn values_fit(bits: Bits, first: Int, count: Int) {
  require count >= 0
  claim bits.value(first, count) < 1 << count

  if count > 0 { values_fit(bits, first, count - 1) }
}

pub proof fn values_join(bits: Bits, first: Int, high_count: Int, low_count: Int) {
  require high_count >= 0, low_count >= 0
  decreases low_count

  spec whole = bits.value(first, high_count + low_count)
  spec high = bits.value(first, high_count)
  spec low = bits.value(first + high_count, low_count)
  claim whole == high * (1 << low_count) + low and high < 1 << high_count and low < 1 << low_count

  if low_count > 0 { values_join(bits, first, high_count, low_count - 1) }
}

pub proof fn values_split(bits: Bits, first: Int, high_count: Int, low_count: Int) {
  require high_count >= 0, low_count >= 0

  spec whole = bits.value(first, high_count + low_count)
  claim whole >> low_count == bits.value(first, high_count)
  claim whole % (1 << low_count) == bits.value(first + high_count, low_count)

  values_join(bits, first, high_count, low_count)
}

pub proof fn rows_and_columns_are_found(row: Int, column: Int, columns: Int) {
  require row >= 0, 0 <= column < columns
  claim (row * columns + column) / columns == row and (row * columns + column) % columns == column
}

pub proof fn an_item_is_its_bits(bits: Bits, n: Int) {
  require bits.fit(), n >= 0
  claim bits.value(n * bits.item_bits, bits.item_bits) == (bits.items.get(n) else 0)

  an_item_starts_with_its_highest_bits(bits, n, bits.item_bits)
}

proof fn an_item_starts_with_its_highest_bits(bits: Bits, n: Int, count: Int) {
  require bits.fit(), n >= 0, 0 <= count <= bits.item_bits

  spec item = bits.items.get(n) else 0
  claim bits.value(n * bits.item_bits, count) == item >> (bits.item_bits - count)

  if count > 0 {
    an_item_starts_with_its_highest_bits(bits, n, count - 1)
    prove item >> (bits.item_bits - count + 1) == (item >> (bits.item_bits - count)) / 2
  }
}

pub proof fn a_value_is_just_its_bits(a: Bits, a_first: Int, b: Bits, b_first: Int, count: Int) {
  claim (a.value(a_first, count) == b.value(b_first, count))
    == every place in a_first..a_first + count { a.at(place) == b.at(place - a_first + b_first) }

  if count > 0 { a_value_is_just_its_bits(a, a_first, b, b_first, count - 1) }
}

// Some bytes have the same bits wherever they're copied to, and zeros are as good as none.
pub proof fn copied_bytes_keep_their_bits(
  copied: [u8],
  bytes: [u8],
  skipped: Int,
  first: Int,
  count: Int,
) {
  require skipped >= 0, first >= 0
  require every at in first / 8..(first + count + 7) / 8 {
    (copied.get(at) else 0) == (bytes.get(skipped + at) else 0)
  }

  claim of_bytes(copied).value(first, count) == of_bytes(bytes).value(8 * skipped + first, count)
}

pub proof fn slices_keep_their_bits(
  slice: Bits,
  whole: Bits,
  skipped: Int,
  first: Int,
  count: Int,
) {
  spec item_bits = whole.item_bits

  require item_bits > 0,
    slice.item_bits == item_bits,
    skipped >= 0,
    first >= 0,
    first + count <= slice.items.size * item_bits
  require every at in 0..slice.items.size { whole.items.get(skipped + at) == slice.items[at] }

  claim slice.value(first, count) == whole.value(skipped * item_bits + first, count)
}

// Cutting some bits into items of another length changes none of them.
pub proof fn cutting_keeps_the_bits(cut: Bits, whole: Bits, first: Int, count: Int) {
  spec item_bits = cut.item_bits

  require cut.fit(), first >= 0, first + count <= cut.items.size * item_bits
  require every at in 0..cut.items.size { cut.items[at] == whole.value(at * item_bits, item_bits) }

  claim cut.value(first, count) == whole.value(first, count)

  prove every place in first..first + count { cut.at(place) == whole.at(place) } by {
    spec at = place / item_bits
    an_item_is_its_bits(cut, at)
    a_value_is_just_its_bits(cut, at * item_bits, whole, at * item_bits, item_bits)
  }
}
