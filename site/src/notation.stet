// Reads a share that's written as awards are, such as 75, 1/2 or 6,666 2/3.
import big { Nat }
import ./fraction { Fraction }
import ./work { Refusal }

// Blank text is an empty field, which is none. The numbers may be of any size, since it's only in
// lowest terms that a share can be too fine.
pub fn read_share(text: Str) -> Fraction? {
  if text.is_blank() { return none }
  (over, under) = read_ratio(text) else fail Refusal.unreadable
  common = over.gcd(under)
  denominator = quotient(under, common) else fail Refusal.too_fine
  numerator = quotient(over, common) else fail Refusal.over_claim
  Fraction(numerator, denominator)
}

pub fn write_share(field: Fraction?) -> Text { field?.text() else "" }

// Returns none if it's too large for an Int.
fn quotient(number: Nat, divisor: Nat) -> Int? {
  (try number.div_rem(divisor)).quotient.to_integer().to_int()
}

fn read_ratio(text: Str) -> (Nat, Nat)? {
  match text.words().list() {
    [word] if word.has('/') => read_fraction(word)
    [word] => (try read_number(word), Nat.from_u64(1))
    [wholes, fraction] => {
      (over, under) = try read_fraction(fraction)
      ((try read_number(wholes)).mul(under).add(over), under)
    }
    else => none
  }
}

fn read_fraction(word: Str) -> (Nat, Nat)? {
  (above, some(below)) = word.cut('/') else return none
  under = try read_number(below)
  if under.is_zero() { return none }
  (try read_number(above), under)
}

// Commas have to be where an award has them, since 12,5 or 0,500 may be meant as a decimal.
fn read_number(word: Str) -> Nat? {
  groups = word.split(',').list()
  if groups.size > 1 {
    if groups[0].size is not 1..=3 or word.starts_with("0") { return none }
    if groups[1..].any(group => group.size != 3) { return none }
  }

  Nat.parse_decimal(groups.join(""))
}
