// What the page says about a night, as plain functions.
import ./rules/voyage { Voyage }

// The picture of the sea, for someone who can't see it.
pub fn describe(voyage: Voyage) -> Text {
  var text = "The sea."
  for layer in voyage.chart.sea.layers {
    text.add(" From {layer.top} m it flows {side(layer.current)} at {layer.current.abs()} m/s.")
  }

  for animal in voyage.waiting {
    place = offset(animal.x - voyage.chart.boat)
    text.add(" The {animal.species.title} waits at {animal.depth} m, {place}.")
  }

  text
}

fn side(direction: Int) -> Str {
  if direction < 0 { "left" } else { "right" }
}

// A place across the sea, as seen from the boat.
pub fn offset(meters: Int) -> Text {
  if meters == 0 { "by the boat" } else { "{meters.abs()} m {side(meters)}" }
}
