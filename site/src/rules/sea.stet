// The water: a stack of layers, each denser than the one above and with a current of its own.

// Places in the sea are in meters.
pub const sea_width = 1200
pub const seabed = 1000

// A layer takes this many meters to reach its full density. Pods come to rest in these bands.
pub const blend_depth = 80

pub type Depth = Int where 0 <= it <= seabed
pub type Across = Int where 0 <= it <= sea_width

// In grams to the liter. A real sea's layers differ by far less.
pub type Density = Int where 1000 <= it <= 1300

// In meters a second, and positive toward the right.
pub type Current = Int where -60 <= it <= 60

pub data Layer { top: Depth, density: Density, current: Current }

pub data Sea { layers: List<Layer> } where are_stacked(layers)

fn are_stacked(layers: [Layer]) -> Bool {
  layers.size > 0 and layers[0].top == 0 and every lower in 0..layers.size {
    every upper in 0..lower {
      layers[upper].top < layers[lower].top and layers[upper].density < layers[lower].density
    }
  }
}

fn Sea.layer_index(self, depth: Depth) -> Int {
  claim 0 <= result < @layers.size and @layers[result].top <= depth
  claim every lower in result + 1..@layers.size { depth < @layers[lower].top }

  @layers.find_last_where(layer => layer.top <= depth) else 0
}

// A layer reaches from its own top to the top of the next.
spec fn Sea.is_in_layer(self, depth: Depth, index: Int) -> Bool {
  @layers[index].top <= depth and (index + 1 == @layers.size or depth < @layers[index + 1].top)
}

pub fn Sea.current_at(self, depth: Depth) -> Current {
  claim every index, layer in @layers {
    if @is_in_layer(depth, index) { result == layer.current }
  }

  @layers[@layer_index(depth)].current
}

// The density in milligrams to the liter.
pub fn Sea.density_at(self, depth: Depth) -> Int {
  claim 1_000_000 <= result <= 1_300_000

  // Over a layer's first 80 meters, it goes evenly from the density above to the layer's own.
  claim every index, layer in @layers {
    above = @layers[max(index - 1, 0)].density * 1000
    gained = (layer.density * 1000 - above) * min(depth - layer.top, 80)
    if @is_in_layer(depth, index) { (result - above) * 80 <= gained < (result - above + 1) * 80 }
  }

  index = @layer_index(depth)
  layer = @layers[index]
  if index == 0 { return layer.density * 1000 }
  blend(@layers[index - 1].density * 1000, layer.density * 1000, depth - layer.top)
}

fn blend(above: Int, below: Int, meters_in: Int) -> Int {
  above + (below - above) * min(meters_in, blend_depth) / blend_depth
}

pub proof fn deeper_water_is_never_lighter(sea: Sea, upper: Depth, lower: Depth) {
  require upper <= lower
  claim sea.density_at(upper) <= sea.density_at(lower)
}
