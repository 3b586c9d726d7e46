import test_tabs { BrowserTab, TestColor, css, wait }
import ../game { Atlas }
import ../rules/dive { start }
import ../rules/shell { Fill }
import ../rules/spiral { Chamber, chambers }
import ../rules/waters { Waters }
import ../testing/digits { digit_at }
import ../testing/pixels { first_camera, ring_color, ring_points }
import ../testing/steps { FixedAtlas, dive_into }
import ../testing/twin { Twin }
import ../testing/words { message, order }

with test_tabs

// A canvas that shows the shell, and the place, size and tilt that it should have there.
data Picture { tab: BrowserTab, canvas: Text, center: Vector, radius: F64, tilt: F64, lens: Lens }

fn in_sea(twin: Twin) -> Picture {
  // On a screen of this size, a unit of the sea is one pixel.
  radius = 44.0 + 2.0 * F64(twin.session.dive.pearls_caught())
  center = twin.camera().on_screen(twin.session.position())
  tilt = twin.session.dive.body.tilt
  Picture { tab: twin.tab, canvas: "#sea", center, radius, tilt, lens: Lens { strength: 0.0 } }
}

const dial_pose = Pose { time: 0.0, is_on_dial: true }

fn on_dial(tab: BrowserTab, shell: Shell, tilt: F64) -> Picture {
  width = tab.bounding_box(css(".dial canvas")).width
  radius = width * 0.51
  center = Vector { x: width, y: width } / 2.0 + Vector { x: 0.02, y: 0.14 }.turned(tilt) * radius
  Picture { tab, canvas: ".dial canvas", center, radius, tilt, lens: Lens(shell, dial_pose) }
}

fn Picture.color_at(self, point: Vector) -> TestColor {
  pixel = @center + @lens.show(point).turned(@tilt) * @radius
  @tab.color_at(css(@canvas), pixel.x, pixel.y)
}

const water_color = TestColor { r: 0x16, g: 0x68, b: 0xc4, a: 255 }
const air_color = TestColor { r: 0xfb, g: 0xf3, b: 0xdf, a: 255 }
const advised_gold = TestColor { r: 0xff, g: 0xd2, b: 0x1f, a: 255 }
const valve_red = TestColor { r: 0xff, g: 0x6b, b: 0x5e, a: 255 }

// Looks round the point where the physics has a chamber's weight, since its number or the valve's
// rail may be in the way.
fn Picture.colors_in(self, chamber: Chamber) -> List<TestColor> {
  middle = Vector { x: F64(chamber.forward), y: F64(chamber.down) } / 1000.0
  gap = F64(chamber.volume).sqrt() / 6000.0
  List.filled_by(9, i => @color_at(middle + Vector { x: F64(i % 3 - 1), y: F64(i / 3 - 1) } * gap))
}

// A small chamber is shaded all over, so near colors count. It's none unless just one of them
// shows.
fn Picture.fill_of(self, chamber: Chamber) -> Fill? {
  colors = @colors_in(chamber)
  has_water = colors.any(color => color.b > color.r + 100)
  has_air = colors.any(color => color.b > 170 and 15 < color.r - color.b < 60)
  if has_water == has_air { none } else if has_water { :full } else { :empty }
}

fn Picture.outline_of(self, place: Int) -> TestColor { @color_at(spot(F64(place) + 0.5, 1.0)) }

// The body's brass rim is under 3 pixels wide in the sea, so this sees even one pearl's growth.
fn Picture.has_rim(self) -> Bool {
  [-1.875, -1.375, -0.875, -0.375].all(along => {
    @color_at(spot(along, 1.0)) == TestColor { r: 0xe2, g: 0xb2, b: 0x5a, a: 255 }
  })
}

// What the lift gauge should say: the share of the shell that's air, less the share that's water.
fn lift_of(fills: [Fill]) -> Text {
  var lift = 0, capacity = 0
  for place, fill in fills {
    lift += if fill == :empty { chambers[place].volume } else { -chambers[place].volume }
    capacity += chambers[place].volume
  }

  percent = (lift.abs() * 200 + capacity) / (2 * capacity)
  if percent == 0 { "0%" } else if lift > 0 { "↑ {percent}%" } else { "↓ {percent}%" }
}

// Checks both pictures, and returns the chambers that were read. The valve can hide the one that
// it's in.
fn read_shell(twin: Twin) -> List<(Int, Fill)> {
  shell = twin.session.dive.shell
  dial = on_dial(twin.tab, shell, twin.session.dive.body.tilt)
  expect in_sea(twin).has_rim() and twin.has_ring(in_sea(twin).radius)
  expect ring_points[..7].all(point => dial.color_at(point) != ring_color)
  expect dial.outline_of(shell.valve) == valve_red
  expect twin.tab.texts(css(".gauges dd"))[0] == lift_of(shell.fills)

  var seen = List<(Int, Fill)>()
  for picture in [in_sea(twin), dial] {
    for place, fill in shell.fills {
      if place == shell.valve { continue }
      expect (place, picture.fill_of(chambers[place])) == (place, some(fill))
      seen.push((place, fill))
    }
  }

  seen
}

test "at each size, the shell is drawn with its own radius, its ring and each chamber's water" {
  set_time_limit(180s)
  var twin = Twin(), seen = Set<(Int, Fill)>(), sizes = List<Int>()
  while sizes.size < 9 and not twin.session.is_over() {
    size = twin.session.dive.shell.fills.size
    is_clear = not twin.is_growing() and twin.session.dive.shell.valve < size - 2
    if is_clear and not sizes.has(size) {
      twin.look(it => for chamber in read_shell(it) { seen.add(chamber) }, pixel_ratio: 2.0)
      sizes.push(size)
    } else {
      twin.run_frame()
    }

    // The two smallest chambers are kept one full and one empty, and the rest do the steering.
    shell = twin.session.dive.shell
    is_wanted = match shell.number_of(shell.valve) {
      1 => twin.is_mid_beat() and shell.fills[shell.valve] == :empty
      2 => false
      else => twin.is_time_to_press()
    }

    if is_wanted { twin.press() }
  }

  expect sizes == [7, 8, 9, 10, 11, 12, 13, 14, 15]
  for place in 0..15 { expect seen.has((place, Fill.full)) }
  for place in 0..14 { expect seen.has((place, Fill.empty)) }
}

// The first seven chambers of a large dial have room for their exact colors.
fn expect_fills(dial: Picture, fills: [Fill]) {
  for place, fill in fills {
    expect (place, dial.fill_of(chambers[place])) == (place, some(fill))
    expect dial.colors_in(chambers[place]).has(if fill == :full { water_color } else { air_color })
  }
}

test "the dial shows water and air where the physics has them, and tilts with the shell" {
  set_time_limit(120s)
  tab = dive_into(:arches, (1500, 950), after: 200ms)
  expect_fills(on_dial(tab, Shell(), 0.0), [:full, :empty, :empty, :full, :full, :empty, :empty])

  wait(1200ms)
  tab.press("space")
  wait(3200ms)
  tilted = on_dial(tab, Shell(), (-13.0).to_radians())
  expect_fills(tilted, [:empty, :empty, :empty, :full, :full, :empty, :empty])
}

test "the chamber that's ringed on the dial is the one that a press would change" {
  set_time_limit(120s)
  (delay, place) = each((500ms, 1), (1400ms, 3))
  tab = dive_into(:arches, (1500, 950))
  wait(delay)
  expect order(tab).ends_with(" {7 - place}")
  dial = on_dial(tab, Shell(), 2.5.to_radians())
  expect [0, 1, 2, 3, 4].filter(it => dial.outline_of(it) == valve_red) == [place]
}

// The numbers of the chambers that the dial outlines in gold.
fn outlined_in_gold(twin: Twin) -> List<Int> {
  dial = on_dial(twin.tab, twin.session.dive.shell, twin.session.dive.body.tilt)
  [7, 6, 5, 4, 3, 2, 1].filter(number => dial.outline_of(7 - number) == advised_gold)
}

test "the dial outlines in gold just the chamber that the advice names, and none in Get ready" {
  set_time_limit(120s)
  var twin = Twin(:kelp)
  twin.press_r()
  twin.look_while_still(it => expect outlined_in_gold(it) == [])
  twin.wait_until_moving()
  twin.look(it => {
    expect message(it.tab) == ["Wait for the valve to reach chamber 5…"]
    expect outlined_in_gold(it) == [5]
  })
}

test "the ring has a radius of 44, and of 46 after the first pearl" {
  set_time_limit(120s)
  var twin = Twin(:arches)
  twin.look(it => expect in_sea(it).radius == 44.0 and it.has_ring(44.0), pixel_ratio: 2.0)
  while twin.session.dive.fates.is_empty() {
    twin.run_frame()
    if twin.is_time_to_press() { twin.press() }
  }

  twin.look(it => expect in_sea(it).radius == 46.0 and it.has_ring(46.0), pixel_ratio: 2.0)
}

fn brightness(tab: BrowserTab, pixel: Vector) -> Int {
  color = tab.color_at(css("#sea"), pixel.x, pixel.y)
  (color.r + 2 * color.g + color.b) / 4
}

test "on a phone, the ring stands out from the water of every reef"
    with Atlas = FixedAtlas { number: Waters.uncharted.seed } {
  set_time_limit(120s)
  waters = Waters.all[each(0..Waters.all.size)]
  tab = dive_into(waters, (320, 568), after: 200ms, pixel_ratio: 2.0)
  camera = first_camera(tab, waters)

  // The forecast's lines leave from the bow, and hide the water there.
  for point in ring_points.filter(point => point.x < 0.8) {
    water = brightness(tab, camera.on_screen(start + point * 52.0))

    // A pixel is 1.4 units wide, so at the top the inner one takes in some of the shell's wall.
    expect [44.0, 45.0].any(
      radius => brightness(tab, camera.on_screen(start + point * radius)) > water + 50
    )
  }
}

fn Picture.digit_in(self, place: Int, fill: Fill) -> Int {
  middle = @lens.spot(F64(place) + 0.5, 0.55)
  pixel = @center + middle.turned(@tilt) * @radius
  digit_at(@tab, @canvas, pixel, number_height(middle) * @radius, fill == :full)
}

// The digit on each of the dial's chambers, from the largest to the smallest.
fn numbers_on_dial(twin: Twin) -> List<Int> {
  shell = twin.session.dive.shell
  dial = on_dial(twin.tab, shell, twin.session.dive.body.tilt)
  List.filled_by(shell.fills.size, place => dial.digit_in(place, shell.fills[place]))
}

test "the dial counts down from the largest chamber, and a new one takes the next number" {
  set_time_limit(120s)
  var twin = Twin(:arches)
  twin.look(it => expect numbers_on_dial(it) == [7, 6, 5, 4, 3, 2, 1], pixel_ratio: 2.0)
  while twin.session.dive.pearls_caught() == 0 or twin.is_growing() {
    twin.run_frame()
    if twin.is_time_to_press() { twin.press() }
  }

  twin.look(it => expect numbers_on_dial(it) == [8, 7, 6, 5, 4, 3, 2, 1], pixel_ratio: 2.0)
}

// The dial's radius at 1280 by 800, in pixels.
const laptop_radius = 254.0 * 0.51

test "on a laptop's dial, every number is large, fits its chamber and is clear of the valve" {
  var shell = Shell()
  for _ in 0..each(0..9) { shell.grow() }
  lens = Lens(shell, dial_pose)
  for _ in 0..shell.fills.size * ticks_per_beat {
    (valve, size) = valve_place(shell, dial_pose, lens)
    for place in 0..shell.fills.size {
      middle = lens.spot(F64(place) + 0.5, 0.55)
      height = number_height(middle)
      expect height * laptop_radius >= 13.0 and lens.breadth(F64(place) + 0.5) >= 1.9 * height

      // A digit reaches out by about 0.4 of its font's height.
      expect (valve - middle).length() >= 1.2 * size + 0.4 * height
    }

    shell.turn_valve()
  }

  // The lens leaves each chamber smaller than the one outside it.
  areas = List.filled_by(shell.fills.size, place => {
    along = F64(place) + 0.5
    lens.breadth(along) * (lens.spot(along, 0.5) - pole).length()
  })

  expect areas == areas.sorted().reversed()
}

// Reads those of the chambers whose digits have shapes.
fn expect_inner_chambers_read(twin: Twin, numbers: [Int]) {
  fills = twin.session.dive.shell.fills
  dial = on_dial(twin.tab, twin.session.dive.shell, twin.session.dive.body.tilt)
  for number in numbers.filter(it => 1 <= it <= 8) {
    place = fills.size - number
    expect dial.digit_in(place, fills[place]) == number
    expect (number, dial.fill_of(chambers[place])) == (number, some(fills[place]))
  }
}

test "with 14 chambers, the innermost can be read while the valve is in them or beside them" {
  set_time_limit(240s)
  var twin = Twin(), visited = List<Int>()
  presses = copy twin.session.chart.route.presses
  while twin.session.dive.shell.fills.size < 15 {
    (shell, now) = copy (twin.session.dive.shell, twin.session.dive.ticks)
    number = shell.number_of(shell.valve)
    is_due = shell.fills.size == 14 and not twin.is_growing() and 6 <= shell.dwell < 12
    if presses.first_where(tick => now <= tick < now + 7) is some(tick) {
      twin.press_on([tick])
      twin.run_frame()
    } else if is_due and not visited.has(number) {
      // The valve's neighbors are the next chambers along, and those a whorl away.
      twin.look(
        it => expect_inner_chambers_read(it, [number, number - 1, number - 8]),
        pixel_ratio: 2.0,
      )
      visited.push(number)
    } else {
      twin.run_frame()
    }
  }

  expect [1, 2, 3, 4, 5, 6, 7, 8, 9].all(number => visited.has(number))
}
