// What a decoder makes of one received point. Distances are squared, and in units of a sample.
pub data Decoded {
  message: u64,
  // The squared distance from what was received to the message's point.
  squared_error: Int,
  // How much more that is for the next nearest point. It's 0 in a tie.
  margin: Int,
}
