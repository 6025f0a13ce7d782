// A row of words that the vector units treat as one value.

pub const row_size = 16  // This is four AVX2 vectors, or two of AVX-512.

pub type Words = [u64; row_size]

pub const no_bits: Words = [0; row_size]
pub const all_bits: Words = [u64.max_value(); row_size]

pub inline fn either(a: Words, b: Words) -> Words {
  var out = no_bits
  for k in 0..row_size { out[k] = a[k] | b[k] }
  out
}

pub inline fn both(a: Words, b: Words) -> Words {
  var out = no_bits
  for k in 0..row_size { out[k] = a[k] & b[k] }
  out
}

pub inline fn is_full(words: Words) -> Bool {
  var common = u64.max_value()
  for k in 0..row_size { common &= words[k] }
  common == u64.max_value()
}
