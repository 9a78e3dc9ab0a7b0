// The spruces that stand around the horizon, with their tops toward the middle of the dome.
import math { tau }
import random
import vectors { vec2 }

const places = 170

// One side of a spruce of height 1, from the ground to its top, as (across, up).
const bough_tips: List<(F64, F64)> = [
  (0.3, 0.0), (0.12, 0.3), (0.22, 0.27), (0.07, 0.58), (0.14, 0.55), (0.0, 1.0),
]

// An SVG path of all the trees. They grow in groves, with open ground between.
pub fn outline(radius: F64) -> Text {
  var rng = random.new(3), path = ""
  for place in 0..places {
    angle = tau * (F64(place) + rng.float()) / F64(places)
    grove = (7.0 * angle).sin() + (11.0 * angle + 1.0).sin()
    if grove + rng.float() < 0.2 { continue }
    path.add(spruce(angle, radius, radius * (0.03 + 0.01 * grove + 0.03 * rng.float())))
  }

  path
}

fn spruce(angle: F64, radius: F64, height: F64) -> Text {
  outward = vec2(angle.cos(), angle.sin())
  tips = bough_tips + bough_tips.reversed().map(((across, up)) => (-across, up))
  corners = tips.map(((across, up)) => {
    point = outward * (radius - up * height) + outward.perpendicular() * (across * height)
    "{point.x.to_fixed(1)} {point.y.to_fixed(1)}"
  })

  "M{corners.join(" ")}Z"
}
