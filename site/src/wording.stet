// What the page calls each rule, and what it says about them and about the limit on fractions.
import ./amounts { max_denominator }
import ./vessels { Rule }

pub table title(rule: Rule) -> Str {
  :proportional => "Proportional"
  :equal_awards => "Equal awards"
  :equal_losses => "Equal losses"
  :talmud       => "Talmud"
}

pub table vessel_shape(rule: Rule) -> Str {
  :proportional => "Each vessel is as wide as its claim."
  :equal_awards => "The vessels stand on the floor."
  :equal_losses => "The vessels hang from the ceiling."
  :talmud       => "Half of each stands, and half hangs."
}

pub fn background(rule: Rule) -> Text {
  match rule {
    :proportional =>
      "Every zuz that is owed is treated alike, whoever it is owed to. The idea is as old as "
        + "Aristotle’s Ethics, and it is how most bankruptcy courts pay creditors of one rank."
    :equal_awards =>
      "Every claimant is treated alike, and drops out once paid in full. This is how Maimonides "
        + "divides an estate among creditors, and small claims do best by it."
    :equal_losses => "What is missing is shared equally, and nobody loses more than they claimed. It is the mirror "
      + "image of equal awards, and large claims do best by it."
    :talmud =>
      "Up to half the claims, the claimants share what there is. Past half, they share what is "
        + "missing. In 1985 Robert Aumann and Michael Maschler showed that this is the only way for "
        + "every pair to divide their part as two people divide a contested garment."
  }
}

pub fn too_fine() -> Text {
  "The fractions have grown too fine. "
    + "The shares would need a common denominator above {max_denominator.with_commas()}."
}
