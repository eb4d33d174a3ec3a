// The package's rules, as its callers would see them. Each is proved for every codec.

part of lattice

pub proof fn different_messages_have_different_points(codec: Codec, a: Message, b: Message) {
  require a <= codec.max_message(), b <= codec.max_message(), a != b
  claim squared_distance(codec.encode(a), codec.encode(b)) >= codec.min_squared_spacing()
  claim codec.encode(a) != codec.encode(b)

  points_are_apart(codec, codec.encode(a), a, b)
  distance_is_error(codec, codec.encode(a), codec.encode(b), b, codec.dimension())
  distance_to_itself_is_zero(codec.encode(a), codec.dimension())
}
