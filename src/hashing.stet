// Spreads case numbers and shapes over the tables that hold them, by Fibonacci hashing.

// 2^64 divided by the golden ratio. Multiplying by it sends keys that are close together, as
// consecutive cases are, far apart in the product's high bits.
const multiplier: u64 = 0x9E37_79B9_7F4A_7C15

pub inline fn hash_of(key: u64) -> u64 { key *% multiplier }

// Scales a hash to an index in a table of that size. Unlike `%`, this takes no division, and goes
// by the high bits, which are the best mixed.
pub inline fn index_for(hash: u64, size: Size) -> Size { Size(hash.mul_high(u64(size))) }
