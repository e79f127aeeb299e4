// Snow pits, and the one density that a pit's layers add up to.

part of snowpack

// A place on a flat grid, such as one UTM zone, in metres.
pub data Position { east_m: i32, north_m: i32 }

pub type Thickness = Millimetres where it >= 1

pub data Layer { thickness_mm: Thickness, density: Density }

// A pit as it was on one day. Make one with Pit.new.
pub type Pit {
  pub readonly name: Text,
  pub readonly position: Position,
  pub readonly date: Date,
  pub readonly layers: List<Layer>,
  pub readonly density: Density,
}
  claim is_mean_density(@density, @layers)

// A pit in which nothing was weighed has no density to give.
pub data NoLayers { pit_name: Text }

NoLayers is Shown {
  fn text(self) -> Text { "pit {@pit_name} has no layers" }
}

pub fn Pit.new(name: Str, position: Position, date: Date, layers: [Layer]) -> Pit fails NoLayers {
  claim fails == layers.is_empty()
  claim if succeeds {
    result.name == name
      and result.position == position
      and result.date == date
      and result.layers == layers
  }

  if layers.is_empty() { fail NoLayers { pit_name: name } }
  Pit { name, position, date, layers, density: mean_density(layers) }
}

// Whether `density` is the mean of the layers' densities, weighted by thickness and rounded half
// up.
pub spec fn is_mean_density(density: Int, layers: [Layer]) -> Bool {
  is_rounded_half_up(
    density,
    layers.sum(layer => layer.thickness_mm * layer.density),
    layers.sum(layer => layer.thickness_mm),
  )
}

fn mean_density(layers: [Layer]) -> Density {
  require not layers.is_empty()

  claim is_mean_density(result, layers)

  var mass: i128 = 0, thickness: i128 = 0
  for layer in layers {
    mass += layer.thickness_mm * layer.density
    thickness += layer.thickness_mm
  }

  Int((2 * mass + thickness) / (2 * thickness))
}
