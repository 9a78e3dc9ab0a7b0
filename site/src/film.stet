// Turns light into a picture. Only the player changes the exposure, and nothing adjusts it to suit
// a cloud.
import ./cloud { Cloud }
import ./layer { Layer }

// The light of a clear sky, and what one share of each kind adds to it.
pub data Light { clear: Layer, plates: Layer, columns: Layer, tumbling: Layer }
  where plates.size == clear.size and columns.size == clear.size and tumbling.size == clear.size

// Red, green, blue and opacity for each pixel, row by row.
pub type Pixels = List<u8>

pub const most_stops = 2

// How many times the light is doubled on its way to the film. The camera's own exposure is 0.
pub type Stops = Int where -most_stops <= it <= most_stops

// How many quarters of the light each exposure lets in. In a browser, this is quicker than a shift.
const quarters_at: [u8] = [1, 2, 4, 8, 16]

spec fn exposed(light: Int, stops: Stops) -> Int {
  match stops {
    -2 => light / 4
    -1 => light / 2
    0 => light
    1 => 2 * light
    else => 4 * light
  }
}

// The film is white at this level, and above it.
const white = layer.most

// Like real film, this gives each doubling of the light about the same step in tone, so that a
// faint arc can share a picture with a sundog.
const tones = List.filled_by(white + 1, level => {
  toe = 900.0
  part = (F64(level) / toe).log1p() / (F64(white) / toe).log1p()
  u8((255.0 * (1.0 - (1.0 - part).pow(1.55))).round().to_int_clamped(0, 255))
})

fn tone(level: Size) -> u8 { tones[min(level, white)] }

fn Light.level(self, at: Int, cloud: Cloud) -> Size {
  Int(@clear[at])
    + cloud.plates * @plates[at]
    + cloud.columns * @columns[at]
    + cloud.tumbling * @tumbling[at]
}

pub fn Light.develop(self, cloud: Cloud, stops: Stops = 0) -> Pixels {
  // A pixel depends only on the light that falls on it, to which each share adds the same. The
  // exposure comes before the film's limit, so a lower one recovers what was burnt.
  claim result.size == @clear.size / 3 * 4
  claim every pixel in 0..@clear.size / 3 {
    every color in 0..3 {
      at = 3 * pixel + color
      ice = cloud.plates * @plates[at]
        + cloud.columns * @columns[at]
        + cloud.tumbling * @tumbling[at]
      result[4 * pixel + color] == tones[min(exposed(@clear[at] + ice, stops), white)]
    }
  }

  quarters = quarters_at[stops + most_stops]
  var pixels = List.filled(@clear.size / 3 * 4, u8(255))
  for pixel in 0..@clear.size / 3 {
    for color in 0..3 {
      pixels[4 * pixel + color] = tone(@level(3 * pixel + color, cloud) * quarters / 4)
    }
  }

  pixels
}
