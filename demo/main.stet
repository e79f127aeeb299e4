// A small survey, converted twice: from its pits alone, and then with a default density.
import snowpack { Layer, Limits, Pit, Position, Stake }
import time { Date }

fn main() {
  monday = Date { year: 2027, month: 1, day: 4 }
  tuesday = Date { year: 2027, month: 1, day: 5 }
  pits = [
    Pit("meadow", Position { east_m: 0, north_m: 0 }, monday, [
      Layer { thickness_mm: 300, density: 180 },
      Layer { thickness_mm: 900, density: 340 },
    ]),
    Pit("ridge", Position { east_m: 400, north_m: 100 }, tuesday, [
      Layer { thickness_mm: 700, density: 385 },
    ]),
  ]

  stakes = [
    Stake {
      name: "A1",
      position: Position { east_m: 30, north_m: 40 },
      date: tuesday,
      depth_mm: 1215,
    },
    Stake {
      name: "A2",
      position: Position { east_m: 320, north_m: 80 },
      date: tuesday,
      depth_mm: 640,
    },
    Stake {
      name: "A3",
      position: Position { east_m: 900, north_m: 200 },
      date: tuesday,
      depth_mm: 980,
    },
  ]

  limits = Limits { max_distance_m: 250, max_days: 3 }
  Console.print(snowpack.convert(stakes, pits, limits).report())
  Console.print("")
  Console.print(snowpack.convert_with_default_density(stakes, pits, limits, 300).report())
}
