// Makes a picture as an eye would: each of its cells averages the light that falls on it, and the
// pixels are filled in from the cells. Bearing runs across a picture and elevation runs up it, so
// turning only slides it.
import ../rules/angle { in_degrees }
import ../rules/animal { Animal }
import ../rules/retina { Rgb }
import ./light { Light, darkness }

// `left` and `top` are the bearing and elevation of the corner, and `pixel` is a pixel's width, all
// in degrees.
pub data Frame { left: F64, top: F64, pixel: F64, width: Int, height: Int }

// Cells are counted from due north on the horizon, so that pictures which touch agree at the join.
data Cells { first_column: Int, first_row: Int, columns: Int, colors: List<Rgb> }

// A bee's cells are hexagons, in rows that interlock.
data Lattice { width: F64, height: F64, is_hexagonal: Bool }

// Four bytes for each pixel. `light_from` is asked for the light at a bearing and an elevation.
pub fn develop(eyes: Animal, frame: Frame, light_from: fn(F64, F64) -> Light) -> List<u8> {
  width = max(in_degrees(eyes.grain), frame.pixel)
  is_hexagonal = eyes == :bee
  lattice = Lattice {
    width,
    height: if is_hexagonal { width * 0.866 } else { width },
    is_hexagonal,
  }

  cells = expose(eyes, frame, lattice, light_from)

  var bytes = List<u8>()
  for row in 0..frame.height {
    for column in 0..frame.width {
      x = (frame.left + (F64(column) + 0.5) * frame.pixel) / lattice.width
      y = (frame.top - (F64(row) + 0.5) * frame.pixel) / lattice.height
      color = if is_hexagonal {
        cells.facet_at(x, y, width / frame.pixel)
      } else {
        cells.blend_at(x, y)
      }

      (r, g, b) = color.bytes()
      bytes.extend([r, g, b, 255])
    }
  }

  bytes
}

fn expose(
  eyes: Animal,
  frame: Frame,
  lattice: Lattice,
  light_from: fn(F64, F64) -> Light,
) -> Cells {
  // Blending needs two more cells on every side.
  first_column = whole(frame.left / lattice.width) - 2
  last_column = whole((frame.left + F64(frame.width) * frame.pixel) / lattice.width) + 2
  first_row = whole((frame.top - F64(frame.height) * frame.pixel) / lattice.height) - 2
  last_row = whole(frame.top / lattice.height) + 2
  ray_count = whole(2.0 * lattice.width / frame.pixel).clamp(2, 24)

  var colors = List<Rgb>()
  for row in first_row..=last_row {
    for column in first_column..=last_column {
      left = F64(column) + if lattice.is_hexagonal { stagger(row) } else { 0.0 }

      // Steps of the golden ratio spread any number of rays evenly over the cell.
      var sum = darkness
      for i in 0..ray_count {
        (across, up) = ((F64(i) + 0.5) / F64(ray_count), (F64(i) * 0.618 + 0.2).floor_mod(1.0))
        sum += light_from((left + across) * lattice.width, (F64(row) + up) * lattice.height)
      }

      colors.push(retina.of(eyes).color(sum / F64(ray_count)))
    }
  }

  Cells { first_column, first_row, columns: last_column - first_column + 1, colors }
}

fn whole(x: F64) -> Int { x.floor().to_int_clamped() }

fn stagger(row: Int) -> F64 { F64(row.floor_mod(2)) / 2.0 }

fn Cells.at(self, column: Int, row: Int) -> Rgb {
  @colors[(row - @first_row) * @columns + column - @first_column]
}

// A lens blurs each cell into its neighbors.
fn Cells.blend_at(self, x: F64, y: F64) -> Rgb {
  (column, row) = (whole(x - 0.5), whole(y - 0.5))
  (across, up) = (weights(x - 0.5 - F64(column)), weights(y - 0.5 - F64(row)))

  var color = Rgb {}
  for j in 0..4 {
    for i in 0..4 {
      color += @at(column + i - 1, row + j - 1) * (across[i] * up[j])
    }
  }

  color
}

// Mitchell's filter, for a point that's the share `t` of the way from the second cell to the third.
fn weights(t: F64) -> [F64; 4] {
  [outer_weight(t), inner_weight(t), inner_weight(1.0 - t), outer_weight(1.0 - t)]
}

fn inner_weight(t: F64) -> F64 { ((21.0 * t - 36.0) * t * t + 16.0) / 18.0 }
fn outer_weight(t: F64) -> F64 { (((15.0 - 7.0 * t) * t - 9.0) * t + 1.0) / 18.0 }

// Each facet is one flat color. It has a dark rim if it's enough `pixels` wide to show one.
fn Cells.facet_at(self, x: F64, y: F64, pixels: F64) -> Rgb {
  var color = Rgb {}, nearest = 9.0, second = 9.0
  for row in whole(y) - 1..=whole(y) + 1 {
    first = whole(x - 0.5 - stagger(row))
    for column in first..=first + 1 {
      (dx, dy) = (x - F64(column) - 0.5 - stagger(row), (y - F64(row) - 0.5) * 0.866)
      squared = dx * dx + dy * dy
      second = min(second, max(nearest, squared))
      if squared < nearest { (nearest, color) = (squared, @at(column, row)) }
    }
  }

  pixels_from_rim = (second - nearest) / 2.0 * pixels
  color * (1.0 - min(pixels / 40.0, 0.3) * max(1.0 - pixels_from_rim, 0.0))
}
