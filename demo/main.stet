// A program that uses the package. It sends a few words through noise, and then compares how
// often four lattices lose a point.

import lattice { Code, Codec, Sample }
import random { Rng }

// Adds Gaussian noise with this standard deviation. Samples wrap, so the sum does too.
fn with_noise(edit rng: Rng, samples: [Sample], deviation: F64) -> List<Sample> {
  samples.map(sample => {
    noise = (rng.normal() * deviation).round().to_int() else panic("the noise is finite")
    sample +% u16.wrap(noise)
  })
}

fn send_words(edit rng: Rng) {
  codec = Codec.new(Code.e8(), 16)
  words = "Meet me at the nearest point."
  received = with_noise(edit rng, codec.encode_bytes(words), 900.0)
  Console.print("Received: {codec.decode_bytes(received, words.size).utf8_lossy()}")

  first = codec.decode(received[..8])
  Console.print("Its first point had a squared error of {first.squared_error.with_commas()}")
  Console.print("and a margin of {first.margin.with_commas()}.")
}

// A longer point has more samples to go wrong in, so errors are counted for each sample.
fn wrong_points_per_sample(codec: Codec, decibels: F64, sample_count: Size) -> F64 {
  counts = codec.trial(1, codec.deviation_at(decibels), sample_count / codec.dimension())
  F64(counts.wrong_points) / F64(counts.points * codec.dimension())
}

// D2 is a square grid turned on its corner, so it stands for sending with no code. The lattices
// carry different numbers of bits in a sample, which an equal volume-to-noise ratio allows for.
fn compare_lattices() {
  sample_count = 560_000
  ratios = [1.0, 2.0, 3.0, 4.0]
  lattices = [
    ("D2", Code.checkerboard(2)),
    ("D4", Code.checkerboard(4)),
    ("E7", Code.e7()),
    ("E8", Code.e8()),
  ]

  Console.print("\nWrong points per sample, by the volume-to-noise ratio:")
  Console.print("    bits/sample" + ratios.map(decibels => "{decibels} dB".pad_start(9)).join(""))
  for (name, code) in lattices {
    codec = Codec.new(code, 16)
    rate = F64(codec.bits_per_point()) / F64(codec.dimension())
    var line = name + rate.to_fixed(2).pad_start(13)
    for decibels in ratios {
      line += wrong_points_per_sample(codec, decibels, sample_count).to_fixed(5).pad_start(9)
    }

    Console.print(line)
  }
}

fn main() {
  var rng = random.new(1)
  send_words(edit rng)
  compare_lattices()
}
