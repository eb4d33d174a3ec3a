// Well-known codes that aren't built into the package, for its tests and its timers.

import lattice { Code }

// The Golay (24, 12) code.
pub fn golay() -> Code {
  Code.new(24, List.filled_by(12, i => (u32(0xc75) << i) | (1 << 23)))
}

// The Reed-Muller (16, 5) code.
pub fn reed_muller() -> Code { Code.new(16, [0xffff, 0xaaaa, 0xcccc, 0xf0f0, 0xff00]) }
