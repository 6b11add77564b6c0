// Where the vessels and their water go in a drawing. Areas are to scale: a zuz covers the same
// area in every vessel, under every rule.
import ./division { Division }
import ./vessels { Rule }

pub const width = 280.0
pub const height = 264.0
pub const ceiling = 16.0
pub const floor = 212.0
pub const pipe = 226.0
const tallest = floor - ceiling
const margin = 10.0
const widest = 72.0

pub data Rectangle { x: F64, y: F64, width: F64, height: F64 }
pub data Chamber { glass: Rectangle, water: Rectangle }
pub data Vessel { center: F64, chambers: List<Chamber> }
pub data Glassware { vessels: List<Vessel>, waterline: F64 }

pub fn lay_out(rule: Rule, division: Division) -> Glassware {
  // The largest claim's vessel runs from floor to ceiling under every rule, so it's the gauge.
  gauge = division.largest_claimant()
  waterline = floor - tallest * division.part_paid(gauge).to_float()
  slot = (width - 2.0 * margin) / F64(division.amounts.size)

  var vessels = List<Vessel>()
  for who, amount in division.amounts {
    center = margin + slot * (F64(who) + 0.5)
    size = F64(amount) / F64(division.amounts[gauge])
    glasses = glasses_of(rule, center, min(slot * 0.76, widest), size)
    vessels.push(Vessel { center, chambers: glasses.map(glass => filled(glass, waterline)) })
  }

  Glassware { vessels, waterline }
}

// `size` is the claim as a part of the largest one, whose vessel is `full_width` wide.
fn glasses_of(rule: Rule, center: F64, full_width: F64, size: F64) -> List<Rectangle> {
  tall = tallest * size
  match rule {
    :proportional => [centered(center, ceiling, full_width * size, tallest)]
    :equal_awards => [centered(center, floor - tall, full_width, tall)]
    :equal_losses => [centered(center, ceiling, full_width, tall)]
    :talmud => [
      centered(center, floor - tall / 2.0, full_width, tall / 2.0),
      centered(center, ceiling, full_width, tall / 2.0),
    ]
  }
}

fn centered(center: F64, top: F64, wide: F64, tall: F64) -> Rectangle {
  Rectangle { x: center - wide / 2.0, y: top, width: wide, height: tall }
}

fn filled(glass: Rectangle, waterline: F64) -> Chamber {
  bottom = glass.y + glass.height
  surface = waterline.clamp(glass.y, bottom)
  Chamber { glass, water: Rectangle { ..glass, y: surface, height: bottom - surface } }
}
