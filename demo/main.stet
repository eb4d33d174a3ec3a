// A program that uses the package. It sends a few words through noise, and then compares how
// often four lattices lose a point.

import lattice { Code, Codec, Sample }
import random { Rng }

// Adds Gaussian noise with this standard deviation. Samples wrap, so the sum does too.
fn with_noise(edit rng: Rng, samples: [Sample], deviation: F64) -> List<Sample> {
  samples.map(sample => {
    noise = (rng.normal() * deviation).round().to_int() else panic("the noise is finite")
    sample +% u16.wrap(noise)
  })
}

fn send_words(edit rng: Rng) {
  codec = Codec.new(Code.e8(), 16)
  words = "Meet me at the nearest point."
  received = with_noise(edit rng, codec.encode_bytes(words), 900.0)
  Console.print("Received: {codec.decode_bytes(received, words.size).utf8_lossy()}")

  first = codec.decode(received[..8])
  Console.print("Its first point had a squared error of {first.squared_error.with_commas()}")
  Console.print("and a margin of {first.margin.with_commas()}.")
}

// Sends random messages, and returns how many of them came back wrong.
fn count_errors(edit rng: Rng, codec: Codec, message_count: Size, deviation: F64) -> Int {
  sent = List.filled_by(message_count, _ => rng.next() & codec.max_message())
  found = codec.decode_all(with_noise(edit rng, codec.encode_all(sent), deviation))
  var errors = 0
  for at, message in sent { errors += Int(found[at].message != message) }
  errors
}

// D2 is a square grid turned on its corner, so it stands for sending with no code. It carries as
// many bits in a sample as E8 does.
fn compare_lattices(edit rng: Rng) {
  sample_count = 56_000
  deviations = [800, 1000, 1200, 1400]
  lattices = [
    ("D2", Code.checkerboard(2)),
    ("D4", Code.checkerboard(4)),
    ("E7", Code.e7()),
    ("E8", Code.e8()),
  ]

  Console.print("\nWrong points in {sample_count.with_commas()} samples, by the noise's deviation:")
  Console.print("    bits/sample" + deviations.map(n => "{n}".pad_start(7)).join(""))
  for (name, code) in lattices {
    codec = Codec.new(code, 16)
    rate = F64(codec.bits_per_point()) / F64(codec.dimension())
    var line = name + rate.to_fixed(2).pad_start(13)
    for deviation in deviations {
      errors = count_errors(edit rng, codec, sample_count / codec.dimension(), F64(deviation))
      line += "{errors}".pad_start(7)
    }

    Console.print(line)
  }
}

fn main() {
  var rng = random.new(1)
  send_words(edit rng)
  compare_lattices(edit rng)
}
