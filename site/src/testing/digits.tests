// Reads a digit that's painted on a canvas, by which of these shapes its pixels are most like.
import test_tabs { BrowserTab, css }
import ../rules/vector { Vector }

const shapes = [
  ".##.. ####. ####. ...#. ##### .###. ##### .###.",
  "..#.. ...## ...## ..##. ##... ##... ...## ##.##",
  "..#.. ...## ...## .#.#. ####. ####. ...#. ##.##",
  "..#.. ..##. .###. #..#. ...## ##.## ..##. .###.",
  "..#.. .##.. ...## ##### ...## ##.## ..#.. ##.##",
  "..#.. ##... ...## ...#. ...## ##.## .##.. ##.##",
  ".###. ##### ####. ...#. ####. .###. .#... .###.",
]

// `height` is the size of the font, and the ink is white or else dark.
pub fn digit_at(tab: BrowserTab, canvas: Str, center: Vector, height: F64, is_white: Bool) -> Int {
  ink = List.filled_by(35, i => {
    pixel = center + Vector { x: F64(i % 5 - 2), y: F64(i / 5 - 3) - 0.15 } * (0.105 * height)
    red = tab.color_at(css(canvas), pixel.x, pixel.y).r
    F64(if is_white { red } else { -red })
  })

  likenesses = List.filled_by(8, shape => likeness(ink, shape))
  1 + (likenesses.find_where(it => some(it) == likenesses.max()) else panic("no shape is likest"))
}

// The correlation of the ink with a shape, but for a factor that's the same for every shape.
fn likeness(ink: [F64], shape: Int) -> F64 {
  cells = List.filled_by(35, i => if shapes[i / 5][6 * shape + i % 5] == '#' { 1.0 } else { 0.0 })
  share = cells.sum() / 35.0
  List.filled_by(35, i => ink[i] * (cells[i] - share)).sum() / (share * (1.0 - share)).sqrt()
}
