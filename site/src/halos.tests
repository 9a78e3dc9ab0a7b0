import ./layer
import ./tracer

test "each name points at an arc or a spot that its kind of crystal really makes" {
  sun = each(1..=13) * 5
  layers = Kind.all.map(kind => tracer.trace(kind, sun, 80_000))
  for halo in named_at(sun) {
    light = layers[Int(halo.kind)]
    place = halo.place(sun)
    expect place.z > 0.05

    // It's much brighter than the sky that's five degrees away on one side or another.
    circle = dome.ring_around(place, 5.0)
    around = List.filled_by(8, step => {
      turn = F64(step) * 0.785
      layer.color_at(
        light,
        circle.center + Point { x: turn.cos(), y: turn.sin() } * circle.radius,
      ).y
    })

    level = layer.color_at(light, dome.project(place)).y
    expect level > 50.0 and level > 2.0 * (around.min() else 0.0)
  }
}
