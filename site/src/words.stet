// What the page says about a night, as plain functions.
import ./rules/animal { Animal }
import ./rules/chart { Chart }
import ./rules/dive { Dive }
import ./rules/dive_log { Entry }
import ./rules/hint { Hint }
import ./rules/plunge { ticks_per_second }
import ./rules/pod { Forecast }
import ./rules/sea { Sea }
import ./rules/voyage { Shortage, Voyage }

// The picture of the sea, for someone who can't see it.
pub fn describe(chart: Chart, waiting: [Animal]) -> Text {
  var text = "The sea."
  for layer in chart.sea.layers {
    text.add(" From {layer.top} m it flows {side(layer.current)} at {layer.current.abs()} m/s.")
  }

  for animal in waiting {
    place = offset(animal.x - chart.boat)
    text.add(" The {animal.species.title} waits at {animal.depth} m, {place}.")
  }

  text
}

fn side(direction: Int) -> Str {
  if direction < 0 { "left" } else { "right" }
}

// A place across the sea, as seen from the boat.
pub fn offset(meters: Int) -> Text {
  if meters == 0 { "by the boat" } else { "{meters.abs()} m {side(meters)}" }
}

pub fn prompt(has_touch_screen: Bool) -> Str {
  if has_touch_screen {
    "Drag the arrow's round handle to aim, and let go to throw."
  } else {
    "Drag in the water to aim, and let go to throw."
  }
}

pub fn while_dragging(will_throw: Bool) -> Str {
  if will_throw {
    "Let go to throw, or drag out of the water to hold on."
  } else {
    "Let go here to keep the pod."
  }
}

pub const bad_link = "That link doesn't name a sea."

pub fn where_it_rests(forecast: Forecast) -> Text {
  claim every depth in forecast.resting_depths { result.contains("{depth} m") }

  depths = forecast.resting_depths.map(depth => "{depth} m")
  if not depths.is_empty() { return "Settles at {depths.join(" or ")}." }
  match forecast.no_return {
    none => "Too light: it will float back up."
    some(0) => "Too heavy: it will never stop sinking."
    some(_) => "It won't settle anywhere."
  }
}

pub fn where_it_is_lost(forecast: Forecast) -> Text {
  if forecast.no_return is some(depth) and depth > 0 { "No return from {depth} m." } else { "" }
}

// Milligrams as grams, or microliters as milliliters, to the nearest tenth.
pub fn thousandths(amount: Int) -> Text {
  tenths = (amount + 50) / 100
  "{(tenths / 10).with_commas()}.{tenths % 10}"
}

// It's only for times that did pass, so none reads as 0.0.
fn seconds(ticks: Int) -> Text {
  rounded = (F64(ticks) / F64(ticks_per_second)).to_fixed(1)
  if rounded == "0.0" { "less than 0.1 s" } else { "{rounded} s" }
}

// A place on the time slider.
pub fn moment(tick: Int) -> Text {
  "{(F64(tick) / F64(ticks_per_second)).to_fixed(2)} s, tick {tick.with_commas()}"
}

// What became of a pod, and what to try next.
pub fn report(entry: Entry, sea: Sea) -> Text {
  text = ending(entry.dive, sea, entry.waiting)
  if entry.hint is some(hint) { "{text} {suggestion(hint)}" } else { text }
}

table suggestion(hint: Hint) -> Str {
  :further_left  => "Try a splash further left."
  :further_right => "Try a splash further right."
  :softer        => "Try a softer throw."
  :harder        => "Try a harder throw."
  :no_throw      => "No throw of this load would have fed a guest."
}

fn ending(dive: Dive, sea: Sea, waiting: [Animal]) -> Text {
  depth = dive.path[dive.last_tick()].depth()
  loss = match dive.ending {
    :eaten(diner) if diner.is_guest() => return "The {diner.species.title} ate it at {depth} m."
    :eaten(thief) => return "The {thief.species.title} stole it at {depth} m."
    :lost(loss) => loss
  }

  no_return = dive.pod.point_of_no_return(sea)
  if dive.doomed_at is some(tick) and no_return is some(point) {
    return doom(point, tick) + near_miss(dive, waiting)
  }

  deepest = dive.path.map(point => point.depth()).max() else depth
  story = match loss {
    :surfaced => "It floated back up from {deepest} m, and a gull took it."
    :swept_away => "The current carried it out of sight at {depth} m."
    :dissolved => "It dissolved at {depth} m, uneaten."
    :sank => panic("a pod that sank is always doomed")
  }

  story + near_miss(dive, waiting)
}

fn doom(depth: Int, tick: Int) -> Text {
  if depth == 0 {
    return "It was too heavy for any of this water, and sank for good."
  }

  "Its air was squeezed past recovery at {depth} m, {seconds(tick)} after the splash."
}

// It names the hungry guest that the pod stayed longest beside, if there was one.
fn near_miss(dive: Dive, waiting: [Animal]) -> Text {
  guests = waiting.filter(animal => animal.is_guest())
  guest = guests.max_by(animal => animal.longest_stay(dive.path)) else return ""
  stay = guest.longest_stay(dive.path)
  if stay == 0 { return "" }

  // Rounding down keeps a stay that was too short from reading as long enough.
  tenth = ticks_per_second / 10
  " It was beside the {guest.species.title} for {seconds(stay / tenth * tenth)}"
    + " of the {seconds(guest.species.patience)} needed."
}

// The report in a few words, for the log.
pub fn fate(dive: Dive) -> Text {
  match dive.ending {
    :eaten(diner) if diner.is_guest() => "Fed the {diner.species.title}"
    :eaten(thief) => "Stolen by the {thief.species.title}"
    :lost(_) if dive.doomed_at is not none => "Sank for good"
    :lost(:surfaced) => "Floated back up"
    :lost(:swept_away) => "Swept out of sight"
    :lost(:dissolved) => "Dissolved"
    :lost(:sank) => panic("a pod that sank is always doomed")
  }
}

pub fn warning(shortage: Shortage, voyage: Voyage) -> Text {
  match shortage {
    :pods => "Too few pods are left to feed everyone."
    :ballast(needed) => "The skipper would need {needed.with_noun("piece", "pieces")} to feed "
      + "everyone, and you have {voyage.ballast}."
  }
}

pub fn too_few_pieces(needed: Int, left: Int) -> Text {
  "That pod took {needed.with_noun("piece", "pieces")}, and you have {left}."
}

pub fn advice(was_paid: Bool) -> Text {
  if was_paid {
    "The skipper has loaded and aimed a pod. More advice is free."
  } else {
    "The skipper has loaded and aimed a pod, for the price of a star."
  }
}

pub const skipper_price = "costs a star"

pub fn skipper_tip(was_paid: Bool) -> Text {
  price = if was_paid { "More advice is free." } else { "It costs a star." }
  "The skipper loads and aims a pod for you. {price}"
}

pub fn no_advice(shortage: Shortage) -> Text {
  match shortage {
    :pods => "The skipper can't help: too few pods."
    :ballast(_) => "The skipper can't help: too little ballast."
  }
}

pub fn score(voyage: Voyage, was_advised: Bool) -> Text {
  pods = voyage.wasted()
  waste = if pods == 0 { "Not a pod was" } else { pods.with_noun("pod was", "pods were") }
  if was_advised { "{waste} wasted, with the skipper's help." } else { "{waste} wasted." }
}

pub fn still_hungry(voyage: Voyage) -> Text {
  names = voyage.waiting.filter(animal => animal.is_guest()).map(guest => guest.species.title)
  "The {names.join(" and the ")} went hungry."
}
