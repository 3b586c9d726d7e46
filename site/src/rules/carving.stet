// Grows rock round a track that has already been swum, so that the rock is never in its way.
import math { tau }
import random { Rng }
import ./dive { radius_with }
import ./reef { Wall, column_width, no_roof }
import ./spiral { most_chambers }
import ./vector { Vector }
import ./waters { Cover }

const seabed = 850.0
const steepest_step = 0.85 * column_width

// The rock runs on this far past the finish, which is as far as a screen can see.
const run_out = 2400.0

pub fn carve_floor(track: [Vector], clearance: F64, edit rng: Rng) -> Wall {
  depths = depths_by_column(track)
  swell = swells(depths.size, edit rng)
  var floor = List<F64>()
  for column in 0..depths.size {
    limit = (beside(depths, column).max() else 0.0) + radius_with(most_chambers) + clearance
    floor.push(min(limit + 170.0 * swell[column], seabed) + 16.0 * rng.float())
  }

  Wall { depths: eased(floor) }
}

pub fn carve_roof(track: [Vector], clearance: F64, cover: Cover, edit rng: Rng) -> Wall {
  if cover == :open { return Wall { depths: [no_roof] } }

  depths = depths_by_column(track)
  swell = swells(depths.size, edit rng)
  var heights = List<F64>()
  for column in 0..depths.size {
    limit = (beside(depths, column).min() else 0.0) - radius_with(most_chambers) - clearance
    gap = if cover == :cave { 70.0 * swell[column] } else { 900.0 * max(swell[column] - 0.45, 0.0) }
    heights.push(-max(limit - gap - 22.0 * rng.float(), no_roof))
  }

  Wall { depths: eased(heights).map(height => -height) }
}

// How deep the track is at each column. Before its start and after its end, it's taken to be level.
fn depths_by_column(track: [Vector]) -> List<F64> {
  end = track.last() else panic("a track has at least its start")
  columns = ((end.x + run_out) / column_width).to_int_clamped(1, 10_000)
  List.filled_by(columns, column => {
    (track.get(track.partition_point(point => point.x < F64(column) * column_width)) else end).y
  })
}

// The columns that a shell at this column can overlap.
fn beside(depths: [F64], column: Int) -> [F64] {
  depths[max(column - 2, 0)..min(column + 3, depths.size)]
}

// Rolling hills, from 0 to 1.
fn swells(columns: Int, edit rng: Rng) -> List<F64> {
  (long, short) = (rng.float() * tau, rng.float() * tau)
  List.filled_by(columns, column => {
    0.5 + 0.32 * (long + F64(column) * 0.21).sin() + 0.18 * (short + F64(column) * 0.53).sin()
  })
}

// Digs away cliffs until a shell can slide over them. No depth gets smaller.
fn eased(take depths: List<F64>) -> List<F64> {
  for i in 1..depths.size { depths[i] = max(depths[i], depths[i - 1] - steepest_step) }
  for i in reverse 1..depths.size {
    depths[i - 1] = max(depths[i - 1], depths[i] - steepest_step)
  }

  depths
}
