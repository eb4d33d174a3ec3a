// A caller that gives the package whatever came from outside, and claims never to panic. A call's
// own claim starts once its arguments have their types, so these take only plain ones. A new call
// that mustn't panic belongs here too. slow/caller.sh proves this file as a separate program.

import lattice { Code, Codec, Decoded, squared_distance }

pub fn make_code(dimension: Int, generators: [u32]) {
  claim never panics

  _ = Code.new(dimension, generators) catch _ {}
}

pub fn encode(codec: Codec, message: u64) {
  claim never panics

  _ = codec.encode(message) catch _ {}
}

pub fn decode(codec: Codec, samples: [u16]) {
  claim never panics

  _ = codec.decode(samples) catch _ {}
}

pub fn encode_all(codec: Codec, messages: [u64]) {
  claim never panics

  _ = codec.encode_all(messages) catch _ {}
}

pub fn decode_all(codec: Codec, samples: [u16]) {
  claim never panics

  _ = codec.decode_all(samples) catch _ {}
}

pub fn encode_narrow(codec: Codec, messages: [u64], width: Int) {
  claim never panics

  _ = codec.encode_narrow(messages, width) catch _ {}
}

pub fn decode_narrow(codec: Codec, samples: [u16], width: Int) {
  claim never panics

  _ = codec.decode_narrow(samples, width) catch _ {}
}

pub fn encode_bytes(codec: Codec, bytes: [u8]) {
  claim never panics

  _ = codec.encode_bytes(bytes)
}

pub fn decode_bytes(codec: Codec, samples: [u16], byte_count: Int) {
  claim never panics

  _ = codec.decode_bytes(samples, byte_count) catch _ {}
}

pub fn round_trip(codec: Codec, messages: [u64]) -> List<Decoded> {
  claim never panics

  samples = codec.encode_all(messages) catch _ { return [] }
  codec.decode_all(samples) catch _ { [] }
}

pub fn narrow_round_trip(codec: Codec, messages: [u64], width: Int) -> List<Decoded> {
  claim never panics

  samples = codec.encode_narrow(messages, width) catch _ { return [] }
  codec.decode_narrow(samples, width) catch _ { [] }
}

pub fn measure(codec: Codec, seed: u64, x: F64, points: Int, start: Int, limit: Int?) {
  claim never panics

  _ = codec.deviation_at(x) catch _ {}
  _ = codec.trial(seed, x, points, start, limit) catch _ {}
  _ = codec.replay(seed, x, points, start) catch _ {}
}

pub fn count_errors(codec: Codec, sent: [u64], received: [u16]) {
  claim never panics

  _ = codec.count_errors(sent, received) catch _ {}
}

pub fn distance(a: [u16], b: [u16]) {
  claim never panics

  if a.size <= 1 << 32 {
    _ = squared_distance(a, b) catch _ {}
  }
}

fn main() {}
