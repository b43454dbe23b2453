// What the player learns about an animal by feeding it.
import ./rules/animal { Species }

pub fn fact(species: Species) -> Text {
  match species {
    :lanternfish => "Lanternfish gather so thickly that early sonar mistook them for the seabed."
    :hatchetfish => "A hatchetfish lights its belly to match the sky, which hides its shadow."
    :barreleye =>
      "A barreleye looks up through its own transparent head. The green domes are its eyes."
    :anglerfish => "The light in an anglerfish's lure is made by bacteria that live inside it."
    :vampire_squid =>
      "For all its name, the vampire squid lives on scraps that drift down from above."
    :gulper_eel => "A gulper eel can blow its mouth up like a balloon, and has a light on its tail."
    :oarfish =>
      "The oarfish is the longest bony fish, at 8 meters or more. It hangs upright to feed."
    :humboldt_squid => "Humboldt squid hunt in packs, and flash red and white at one another."
  }
}
