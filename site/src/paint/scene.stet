// The whole picture of the sea, from the back to the front.
import browser
import page { Rect }
import ../rules/forecast { Forecast }
import ../rules/session { Session }
import ../scenery { Scenery }
import ./camera { Camera }
import ./colors { colors_of }
import ./courses { paint_forecast, paint_lock }
import ./life { paint_corals, paint_fish, paint_kelp }
import ./marks { paint_finish, paint_marker, paint_pearls, paint_vents }
import ./nautilus { Pose, paint_nautilus, paint_ring }
import ./numbers { paint_line_numbers }
import ./rock { paint_floor, paint_roof }
import ./specks { paint_specks }
import ./strokes { Pen, fit, glow, trace_circle }
import ./wake { paint_wake }
import ./water { paint_water }

pub fn paint_scene(
  pen: Pen,
  lane: Rect,
  session: Session,
  forecast: Forecast,
  scenery: Scenery,
  pose: Pose,
  is_behind_menu: Bool,
) {
  // The shell is drawn at the size that it has to pearls and rock.
  claim before paint_nautilus(_, _, _, radius, _) { identical(radius, session.dive.radius()) }

  // So is a ring round it, which is painted first and so hides no chamber.
  claim paint_nautilus called
  claim before paint_nautilus(_, _, middle, _, _) {
    last trace_circle(_, center, radius) returned _
      and identical(center, middle)
      and identical(radius, session.dive.radius())
  }

  // The camera keeps that same ring in the lane.
  claim before paint_nautilus(_, _, middle, radius, _) {
    last Camera.new(_, clear, _, shell, size) returned _
      and identical(clear, lane)
      and identical(shell, middle)
      and identical(size, radius)
  }

  // The line for a press has the number of the chamber that the press would change.
  claim before paint_line_numbers(_, numbered, chamber, _, _) {
    identical(numbered, forecast)
      and chamber == session.dive.shell.fills.size - session.dive.shell.valve
  }

  // No line is painted over a number.
  claim paint_line_numbers called
  claim before paint_forecast(_, _, _) { paint_line_numbers never called }

  // The marker is for this dive's own pearls, and only the menu goes without it.
  claim paint_marker called == not is_behind_menu
  claim before paint_marker(_, _, place, swum) {
    identical(place, session.chart.route.reef) and identical(swum, session.dive)
  }

  camera = Camera(fit(pen), lane, scenery.focus, session.position(), session.dive.radius())
  pen.scale(camera.scale, camera.scale)
  pen.translate(-camera.corner.x, -camera.corner.y)

  (dive, time) = (session.dive, scenery.time)
  reef = session.chart.reef()
  colors = colors_of(session.chart.waters)
  paint_water(pen, camera, colors, time)
  paint_fish(pen, camera, colors, time)
  paint_kelp(pen, camera, reef, session.chart.waters, colors, time)
  paint_vents(pen, camera, reef, time)
  paint_finish(pen, camera, reef, time)
  glow(pen, session.position(), 300.0, "#ffe9b0", 0.3 - 0.18 * colors.daylight)
  paint_corals(pen, camera, reef, colors, time)
  paint_floor(pen, camera, reef, colors)
  paint_roof(pen, camera, reef, colors)

  // A small screen gets bolder lines, so that they can still be read.
  boldness = (0.7 / camera.scale).clamp(1.0, 1.6)
  if session.wake is some(wake) { paint_wake(pen, camera, wake, boldness) }
  if dive.next_pearl(reef) is some(pearl) and forecast.unpressed.catches_pearl() {
    paint_lock(pen, pearl, time)
  }

  paint_forecast(pen, forecast, boldness)
  paint_pearls(pen, camera, reef, dive, time)
  paint_specks(pen, scenery.specks, colors)
  paint_ring(pen, session.position(), dive.radius(), dive.body.tilt, boldness)
  paint_nautilus(pen, dive, session.position(), dive.radius(), pose)
  paint_line_numbers(pen, forecast, dive.shell.number_of(dive.shell.valve), boldness, colors.water)
  if not is_behind_menu { paint_marker(pen, camera, reef, dive) }
}
