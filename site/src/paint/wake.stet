// The stretch of a dive that was given up by winding back.
import browser
import ../rules/session { Wake }
import ./camera { Camera }
import ./strokes { Pen, disc, faded, stroke, trace_line }

const foam = "#8dffc8"

// This edges the foam, which wouldn't otherwise show in green water.
const shadow = "#063238"

// It's a broad, soft band of its own color, since every forecast is a narrow line.
pub fn paint_wake(pen: Pen, camera: Camera, wake: Wake, boldness: F64) {
  trace_line(pen, wake.track.filter(point => camera.sees(point.x, 40.0)))
  stroke(pen, faded(shadow, 0.2), 24.0 * boldness)
  stroke(pen, faded(foam, 0.26), 14.0 * boldness)
  for press in wake.presses {
    disc(pen, press, 7.0 * boldness, foam)
    stroke(pen, shadow, 1.5 * boldness)
  }
}
