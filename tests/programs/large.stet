// Runs large inputs through the package, and prints a digest of each codec's answers. Unlike a
// test, a built program uses the real vector instructions and several cores.

import lattice { Code, Codec, Decoded, MessageTooLarge, SampleTooLarge }
import random { Rng }
import ../codes { golay, reed_muller }

fn mixed(digest: u64, n: u64) -> u64 { (digest ^ n).rotate_left(23) *% 0x9e37_79b9_7f4a_7c15 }

fn digest_of(found: [Decoded]) -> u64 {
  var digest: u64 = 0
  for answer in found {
    digest =
      mixed(mixed(mixed(digest, answer.message), u64(answer.squared_error)), u64(answer.margin))
  }

  digest
}

// Most points get Gaussian noise, and the rest are moved by half steps, which makes ties.
fn add_noise(edit rng: Rng, codec: Codec, edit samples: [u16]) {
  for at in 0..samples.size {
    steps = if at / codec.dimension() % 5 == 0 {
      F64(rng.below(4)) / 2.0
    } else {
      0.35 * rng.normal()
    }

    samples[at] +%= u16.wrap((steps * F64(codec.step())).to_int() else panic("the noise is finite"))
  }
}

// Compares the calls that take a width with shifting and rescaling by hand.
fn check_width(name: Str, codec: Codec, messages: [u64], received: [u16], width: Int) {
  unit = u16(1) << (16 - width)
  if codec.encode_narrow(messages, width) != codec.encode_all(messages).map(s => s / unit) {
    panic("{name}: encode_narrow at {width} bits")
  }

  var samples = received.map(sample => sample / unit)
  scaled_up = codec.decode_narrow(samples, width).map(found => Decoded {
    message: found.message,
    squared_error: found.squared_error * unit * unit,
    margin: found.margin * unit * unit,
  })

  if scaled_up != codec.decode_all(samples.map(sample => sample * unit)) {
    panic("{name}: decode_narrow at {width} bits")
  }

  if width == 16 { return }
  first_bad = u16(1) << width
  samples[samples.size / 3] = first_bad
  samples[samples.size - 1] = u16.max_value()
  _ = codec.decode_narrow(samples, width) catch SampleTooLarge(e) {
    if e.sample == first_bad { return }
  }

  panic("{name}: the first sample that's too large for {width} bits wasn't refused")
}

fn check(name: Str, code: Code, levels: Int, count: Size) {
  codec = Codec.new(code, levels)
  var rng = random.new(1)
  var messages = List.filled_by(count, _ => rng.next() & codec.max_message())
  var samples = codec.encode_all(messages)
  if samples != messages.flat_map(message => codec.encode(message)) { panic("{name}: encode_all") }

  add_noise(edit rng, codec, edit samples)
  found = codec.decode_all(samples)
  if found != samples.chunks(code.dimension).map(point => codec.decode(point)) {
    panic("{name}: decode_all")
  }

  least_width = levels.trailing_zeros()
  for width in [least_width, (least_width + 16) / 2, 16] {
    check_width(name, codec, messages, samples, width)
  }

  bytes = rng.bytes(count * codec.bits_per_point() / 8 + 1)
  var sent = codec.encode_bytes(bytes)
  if codec.decode_bytes(sent, bytes.size) != bytes { panic("{name}: bytes") }
  add_noise(edit rng, codec, edit sent)
  var digest = digest_of(found)
  for byte in codec.decode_bytes(sent, bytes.size) { digest = mixed(digest, byte) }

  if codec.bits_per_point() < 64 {
    messages[count / 3] = codec.max_message() + 1
    messages[count - 1] = u64.max_value()
    _ = codec.encode_all(messages) catch MessageTooLarge(e) { digest = mixed(digest, e.message) }
  }

  Console.print("{name} at {levels} levels: {digest.hex(16)}")
}

fn main() {
  for levels in [2, 4, 8, 16, 32, 256] { check("E8", Code.e8(), levels, 1_000_003) }
  for levels in [4, 16, 32, 512] { check("E7", Code.e7(), levels, 500_001) }
  for levels in [4, 16, 256, 512, 32_768] { check("D4", Code.checkerboard(4), levels, 500_002) }
  for levels in [16, 256] { check("Z8", Code.cubic(8), levels, 400_005) }
  check("Z3", Code.cubic(3), 65_536, 500_000)
  check("Z16", Code.cubic(16), 16, 2001)
  check("D16", Code.checkerboard(16), 16, 20_001)
  for levels in [4, 16] { check("Reed-Muller", reed_muller(), levels, 500_007) }
  for levels in [2, 4, 8] { check("Golay", golay(), levels, 30_011) }

  var rng = random.new(2)
  largest = Code.new(32, List.filled_by(16, _ => u32.wrap(rng.next())))
  for levels in [2, 4] { check("A random (32, 16) code", largest, levels, 301) }
}
