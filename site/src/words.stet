// What the page says about a night, as plain functions.
import ./rules/pod { Forecast }
import ./rules/voyage { Voyage }

// The picture of the sea, for someone who can't see it.
pub fn describe(voyage: Voyage) -> Text {
  var text = "The sea."
  for layer in voyage.chart.sea.layers {
    text.add(" From {layer.top} m it flows {side(layer.current)} at {layer.current.abs()} m/s.")
  }

  for animal in voyage.waiting {
    place = offset(animal.x - voyage.chart.boat)
    text.add(" The {animal.species.title} waits at {animal.depth} m, {place}.")
  }

  text
}

fn side(direction: Int) -> Str {
  if direction < 0 { "left" } else { "right" }
}

// A place across the sea, as seen from the boat.
pub fn offset(meters: Int) -> Text {
  if meters == 0 { "by the boat" } else { "{meters.abs()} m {side(meters)}" }
}

pub fn where_it_rests(forecast: Forecast) -> Text {
  depths = forecast.resting_depths.map(depth => "{depth} m")
  if not depths.is_empty() { return "Settles at {depths.join(" or ")}." }
  match forecast.no_return {
    none => "Too light: it will float back up."
    some(0) => "Too heavy: it will never stop sinking."
    some(_) => "It won't settle anywhere."
  }
}

pub fn where_it_is_lost(forecast: Forecast) -> Text {
  if forecast.no_return is some(depth) and depth > 0 { "No return from {depth} m." } else { "" }
}
