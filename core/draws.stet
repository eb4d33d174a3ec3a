// A trial's random messages and noise. Each block of draws is worked out from its number, so a
// trial can start anywhere, and be divided in any way.
//
// Users keep seeds to repeat their results, so don't change what a seed draws.

import ./grid { Sample }
import ./normal { block_size, noise_of }

pub data Draws { seed: u64, deviation: F64 }

// Far more than the samples of 2^48 points.
pub type Position = Int where 0 <= it <= 1 << 54

type Purpose = messages | noise

// A rough estimate, which only decides how a trial is shared between cores.
pub const ns_for_each_draw = 2

// SplitMix64's step and its mixing function (prng.di.unimi.it).
const gamma: u64 = 0x9e37_79b9_7f4a_7c15
const steps: [u64; block_size] = steps_in_a_block()

fn steps_in_a_block() -> [u64; block_size] {
  var multiples = [u64(0); block_size]
  for k in 0..block_size { multiples[k] = u64(k + 1) *% gamma }
  multiples
}

inline fn mixed(n: u64) -> u64 {
  once = (n ^ (n >> 30)) *% 0xbf58_476d_1ce4_e5b9
  twice = (once ^ (once >> 27)) *% 0x94d0_49bb_1331_11eb
  twice ^ (twice >> 31)
}

// Each block is a run of SplitMix64 from a start of its own. The seed goes into that twice, so that
// no seed's blocks are just another's, moved along.
inline fn random_block(seed: u64, purpose: Purpose, block: Position) -> [u64; block_size] {
  start = mixed(mixed(mixed(seed) +% u64(2 * block + Int(purpose)) *% gamma) ^ seed)
  var draws = [u64(0); block_size]
  for k in 0..block_size { draws[k] = mixed(start +% steps[k]) }
  draws
}

simd fn Draws.message_block(self, block: Position) -> [u64; block_size] {
  claim never panics
  claim terminates

  random_block(@seed, :messages, block)
}

simd fn Draws.noise_block(self, block: Position) -> [u16; block_size] {
  claim never panics
  claim terminates

  noise_of(random_block(@seed, :noise, block), @deviation)
}

// The messages of some points. The largest message has to be one less than a power of two.
pub simd fn Draws.messages(self, max_message: u64, start: Position, count: Size) -> List<u64> {
  require start + count <= 1 << 54, count <= 1 << 48
  claim never panics
  claim result.size == count
    and every n in 0..count { result[n] == @message_at(max_message, start + n) }

  var messages = List.filled(count, u64(0)), done = 0
  while done < count {
    invariant every n in 0..done { messages[n] == @message_at(max_message, start + n) }

    block = @message_block((start + done) / block_size)
    skipped = (start + done) % block_size
    size = min(block_size - skipped, count - done)
    for k in 0..size { messages[done + k] = block[skipped + k] & max_message }
    done += size
  }

  messages
}

// Adds noise to some samples. `start` is the number of the first, counted from point 0's.
pub simd fn Draws.add_noise(self, start: Position, edit samples: [Sample]) {
  require start + samples.size <= 1 << 54
  claim never panics
  claim every n in 0..samples.size { samples[n] == (old samples)[n] +% @noise_at(start + n) }

  var done = 0
  while done < samples.size {
    invariant 0 <= done <= samples.size and every n in 0..samples.size {
      samples[n]
        == if n < done { (old samples)[n] +% @noise_at(start + n) } else { (old samples)[n] }
    }

    block = @noise_block((start + done) / block_size)
    skipped = (start + done) % block_size
    size = min(block_size - skipped, samples.size - done)
    for k in 0..size { samples[done + k] +%= block[skipped + k] }
    done += size
  }
}

// The claims are written in terms of these definitions, which are never compiled.

pub spec fn Draws.message_at(self, max_message: u64, n: Int) -> u64 {
  opaque

  claim result <= max_message

  if not (0 <= n <= 1 << 54) { return 0 }
  @message_block(n / block_size)[n % block_size] & max_message
}

pub spec fn Draws.noise_at(self, n: Int) -> u16 {
  opaque
  if not (0 <= n <= 1 << 54) { return 0 }
  @noise_block(n / block_size)[n % block_size]
}
