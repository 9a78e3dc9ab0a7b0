// A picture of the light in the sky. Halos are symmetrical, so it covers only the dome's right
// half.
import vectors { vec2, vec3 }
import ./dome { Point }
import ./optics { Color }

// The dome's radius, in pixels.
pub const width = 352
pub const height = 2 * width

// Red, green and blue for each pixel, row by row.
pub type Layer = List<u16>

// The color at any point of the dome, blended from the four pixels around it.
pub fn color_at(levels: Layer, point: Point) -> Color {
  x = (point.x.abs() * F64(width) - 0.5).clamp(0.0, F64(width - 1))
  y = ((point.y + 1.0) * F64(width) - 0.5).clamp(0.0, F64(height - 1))
  (column, row) = (x.to_int_clamped(0, width - 2), y.to_int_clamped(0, height - 2))
  at = row * width + column
  upper = color_of(levels, at).mix(color_of(levels, at + 1), x - F64(column))
  lower = color_of(levels, at + width).mix(color_of(levels, at + width + 1), x - F64(column))
  upper.mix(lower, y - F64(row))
}

fn color_of(levels: Layer, pixel: Int) -> Color {
  vec3(F64(levels[3 * pixel]), F64(levels[3 * pixel + 1]), F64(levels[3 * pixel + 2]))
}

// The highest level that's stored, which is as much as the film can show.
pub const most = 65_535

// The point of the dome that's in the middle of a pixel.
pub fn point_of(pixel: Int) -> Point {
  vec2(F64(pixel % width) + 0.5, F64(pixel / width - width) + 0.5) / F64(width)
}

// The pixel that shows a point of the dome, or its mirror image.
pub fn pixel_at(point: Point) -> Int {
  column = (point.x.abs() * F64(width)).to_int_clamped(0, width - 1)
  row = ((point.y + 1.0) * F64(width)).to_int_clamped(0, height - 1)
  row * width + column
}

// Makes a layer from the color of each pixel.
pub fn paint(color_for: fn(Int) -> Color, pixel_count: Size = width * height) -> Layer {
  var levels = Layer()
  for pixel in 0..pixel_count {
    color = color_for(pixel)
    for level in [color.x, color.y, color.z] {
      levels.push(u16((level + 0.5).to_int_clamped(0, most)))
    }
  }

  levels
}

pub fn blank() -> List<Color> { List.filled(width * height, vec3(0.0, 0.0, 0.0)) }

// Spreads each pixel's light into those that are `reach` pixels away.
pub fn blurred(colors: [Color], reach: Int) -> List<Color> {
  across = List.filled_by(colors.size, at => {
    column = at % width
    left = if column < reach { at } else { at - reach }
    right = if column + reach >= width { at } else { at + reach }
    (colors[left] + colors[at] * 2.0 + colors[right]) / 4.0
  })

  List.filled_by(colors.size, at => {
    above = if at < reach * width { at } else { at - reach * width }
    below = if at + reach * width >= colors.size { at } else { at + reach * width }
    (across[above] + across[at] * 2.0 + across[below]) / 4.0
  })
}
