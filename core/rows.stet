// Batches are worked on 32 points at a time, with one point in each lane of a vector.

import ./code { Dimension }
import ./grid { Sample }

pub const lanes = 32

// One number for each point of a block.
pub type Row = [u16; lanes]

// Eight coordinates of a block. As they lie in memory, each row has those of four points. Once
// they're transposed, each has one coordinate of every point.
pub type Tile = [Row; 8]

// Swaps a tile between those two forms. Quarter q of row r in memory is lane 8q + r of the other.
pub inline fn transposed(tile: Tile) -> Tile {
  claim every r in 0..8 {
    every k in 0..lanes { result[r][k] == tile[k % 8][k / 8 * 8 + r] }
  }

  zip_rows(zip_rows(zip_rows(tile)))
}

// The point that `transposed` puts in a lane, if the tile had the points in order.
pub inline fn point_in_lane(lane: Int) -> Int { 4 * (lane % 8) + lane / 8 }

inline fn zip_rows(tile: Tile) -> Tile {
  claim every r in 0..8 {
    every k in 0..lanes {
      result[r][k] == tile[r / 2 + 4 * (k % 2)][k / 8 * 8 + 4 * (r % 2) + k % 8 / 2]
    }
  }

  var zipped: Tile = [[0; lanes]; 8]
  for i in 0..8 { zipped[i] = zip(tile[i / 2], tile[i / 2 + 4], i % 2) }
  zipped
}

// Alternates the items of a and b, from the first or the second half of each of their quarters.
// That's the cheapest shuffle that vector processors have.
pub inline fn zip(a: Row, b: Row, half: Int) -> Row {
  proved require 0 <= half <= 1
  claim every k in 0..lanes {
    result[k] == (if k % 2 == 0 { a } else { b })[k / 8 * 8 + 4 * half + k % 8 / 2]
  }

  var zipped: Row = [0; lanes]
  for k in 0..lanes {
    from = k / 8 * 8 + 4 * half + k % 8 / 2
    zipped[k] = if k % 2 == 0 { a[from] } else { b[from] }
  }

  zipped
}

// Returns eight coordinates of each point, with point k in lane k. They may run on into the next
// point, so the block needs seven spare samples at its end.
pub inline fn load_tile(block: [Sample], dimension: Dimension, first: Int) -> Tile {
  proved require 0 <= first < dimension, block.size >= lanes * dimension + 7
  claim never panics
  claim every i in 0..8 {
    every k in 0..lanes { result[i][k] == block[k * dimension + first + i] }
  }

  var tile: Tile = [[0; lanes]; 8]
  for r in 0..8 {
    for quarter in 0..4 {
      samples = block[(8 * quarter + r) * dimension + first..][..8]
      for i in 0..8 { tile[r][8 * quarter + i] = samples[i] }
    }
  }

  transposed(tile)
}
