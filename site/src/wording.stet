// What the page calls each rule, and what it says about them.
import ./vessels { Rule }

pub table title(rule: Rule) -> Str {
  :proportional => "Proportional"
  :equal_awards => "Equal awards"
  :equal_losses => "Equal losses"
  :talmud       => "Talmud"
}

pub table vessel_shape(rule: Rule) -> Str {
  :proportional => "Each vessel is as wide as its claim."
  :equal_awards => "The vessels stand on the floor."
  :equal_losses => "The vessels hang from the ceiling."
  :talmud       => "Half of each stands, and half hangs."
}
