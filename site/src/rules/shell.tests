// A shell whose flooded places are the bits that are set.
fn shell_of(size: Int, bits: Int) -> Shell {
  require fewest_chambers <= size <= most_chambers

  fills = List.filled_by(size, place => if (bits >> place) % 2 == 1 { Fill.full } else { :empty })
  Shell { fills, valve: 0, dwell: 0 }
}

test "the valve visits every chamber from the outside in, and starts again" {
  var shell = Shell(), visited = List<Int>()
  for _ in 0..9 {
    visited.push(shell.number_of(shell.valve))
    for _ in 0..ticks_per_beat { shell.turn_valve() }
  }

  expect visited == [7, 6, 5, 4, 3, 2, 1, 7, 6]
}

test "a second press undoes the first" {
  var shell = Shell()
  shell.press()
  expect shell.fills == [:empty, :empty, :empty, :full, :full, :empty, :empty]
  shell.press()
  expect shell == Shell()
}

test "a new shell is nearly level and nearly still" {
  expect Shell().load().lift().abs() < 0.03
  expect Shell().load().tilt().to_degrees().abs() < 10.0
}

test "an empty shell rises and a full one sinks" {
  expect shell_of(7, 0).load().lift() == 1.0
  expect shell_of(7, 0b111_1111).load().lift() == -1.0
}

test "water at the bow tips the bow down, and water at the stern tips it up" {
  level = shell_of(7, 0).load().tilt()
  expect shell_of(7, 0b1).load().tilt() > level + 0.2
  expect shell_of(7, 0b1_0000).load().tilt() < level - 0.05
}

test "the outermost chamber is a coarse control, and the innermost a fine one" {
  empty = shell_of(15, 0).load()
  (outer, inner) = (shell_of(15, 1).load(), shell_of(15, 1 << 14).load())
  expect empty.lift() - outer.lift() > 0.4 and (empty.tilt() - outer.tilt()).abs() > 0.2
  expect 0.0 < empty.lift() - inner.lift() < 0.02 and (empty.tilt() - inner.tilt()).abs() < 0.01
}

test "no shell that can be made capsizes, or points its jet backward" {
  size = each(fewest_chambers..=most_chambers)
  for bits in 0..(1 << size) {
    expect shell_of(size, bits).load().tilt().to_degrees().abs() < 50.0
  }
}

// How far ahead of the shell's middle a chamber lies, when the shell is tilted by this angle.
fn lever(chamber: Chamber, tilt: F64) -> F64 {
  F64(chamber.forward) * tilt.cos() - F64(chamber.down) * tilt.sin()
}

// This weighs each chamber by itself, and uses none of the load's sums.
test "every shell that can be made balances at its tilt" {
  size = each(fewest_chambers..=most_chambers)
  for bits in 0..(1 << size) {
    shell = shell_of(size, bits)
    tilt = shell.load().tilt()
    var torque = 0.0
    for place, fill in shell.fills {
      volume = F64(chambers[place].volume)
      torque += lever(chambers[place], tilt) * (if fill == :full { volume } else { -volume })
      torque -= 740.0 * tilt.sin() * volume
    }

    expect torque.abs() < 0.001
  }
}

test "in every shell, flooding a chamber lowers whichever end it hangs toward" {
  size = each(fewest_chambers..=most_chambers)
  tilts = List.filled_by(1 << size, bits => shell_of(size, bits).load().tilt())
  for bits, tilt in tilts {
    for place in 0..size {
      if (bits >> place) % 2 == 1 { continue }
      expect (tilts[bits + (1 << place)] > tilt) == (lever(chambers[place], tilt) > 0.0)
    }
  }
}
