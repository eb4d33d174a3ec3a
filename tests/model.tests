// A slow model of the codec, written from the words of SPEC.md and README.md. It calls nothing in
// the package.

pub data Model { dimension: Int, generators: List<u32>, levels: Int }

pub fn Model.message_count(self) -> Int {
  Int(2).pow(@generators.size) * (@levels / 2).pow(@dimension)
}

pub fn Model.point(self, message: Int) -> List<u16> {
  base = @levels / 2
  pattern_number = message / base.pow(@dimension)
  List.filled_by(@dimension, i => {
    var ones = 0
    for at, generator in @generators {
      ones += (pattern_number >> at) % 2 * (Int(generator >> i) % 2)
    }

    digit = message / base.pow(@dimension - 1 - i) % base
    u16((2 * digit + ones % 2) * (65_536 / @levels))
  })
}

// The points of all the messages, in order, with the highest `width` bits of each sample.
pub fn Model.points(self, width: Int = 16) -> List<List<u16>> {
  List.filled_by(@message_count(), message => @point(message).map(sample => sample >> (16 - width)))
}

pub fn model_distance(a: [u16], b: [u16], width: Int = 16) -> Int {
  var total = 0
  for i, x in a {
    direct = (Int(x) - Int(b[i])).abs()
    total += min(direct, Int(2).pow(width) - direct).pow(2)
  }

  total
}

// Tries every point, and returns the message, its squared error and its margin.
pub fn model_decode(points: [List<u16>], received: [u16], width: Int = 16) -> (Int, Int, Int) {
  distances = points.map(point => model_distance(point, received, width))
  least = distances.min() else panic("there are no points")
  message = distances.find(least) else panic("the least distance is in the list")
  others = distances[..message] + distances[message + 1..]
  runner_up = others.min() else panic("there's only one point")
  (message, least, runner_up - least)
}

// Cuts bytes into messages a bit at a time, highest first, and fills the last with zeros.
pub fn model_split(bytes: [u8], message_bits: Int) -> List<u64> {
  var messages = List.filled((8 * bytes.size).ceil_div(message_bits), u64(0))
  for at in 0..8 * bytes.size {
    bit = (bytes[at / 8] >> (7 - at % 8)) & 1
    messages[at / message_bits] |= u64(bit) << (message_bits - 1 - at % message_bits)
  }

  messages
}

pub fn model_join(messages: [u64], message_bits: Int, byte_count: Size) -> List<u8> {
  var bytes = List.filled(byte_count, u8(0))
  for at in 0..8 * byte_count {
    bit = (messages[at / message_bits] >> (message_bits - 1 - at % message_bits)) & 1
    bytes[at / 8] |= u8(bit) << (7 - at % 8)
  }

  bytes
}

const e8_generators: List<u32> = [0xaa, 0xcc, 0xf0, 0xff]

// Codecs that are small enough to search in full.
pub const small_models: List<Model> = [
  Model { dimension: 1, generators: [1], levels: 2 },
  Model { dimension: 1, generators: [1], levels: 64 },
  Model { dimension: 2, generators: [1, 2], levels: 8 },
  // The second coordinate is never odd.
  Model { dimension: 2, generators: [1], levels: 16 },
  Model { dimension: 3, generators: [0b011, 0b110], levels: 8 },
  Model { dimension: 4, generators: [0b0011, 0b0110, 0b1100], levels: 4 },
  // The code's distance is more than 4, so the closest points share a pattern if any do.
  Model { dimension: 6, generators: [0b111111], levels: 4 },
  Model { dimension: 6, generators: [0b111111], levels: 2 },
  Model { dimension: 7, generators: [0x55, 0x66, 0x78], levels: 4 },
  Model { dimension: 8, generators: e8_generators, levels: 2 },
  Model { dimension: 8, generators: e8_generators, levels: 4 },
  Model { dimension: 32, generators: [0xffff_0000, 0x00ff_ff00, 0x8f0f_0f0f], levels: 2 },
]
