// Compares objecting and settling with a plain model, in which a zuz has 512 parts throughout.
import ./amounts { Amount }
import ./balance { balance_of }
import ./helpers { dispute_of }
import ./work { Work }

const unit = 512

// With so few claims and shares to choose from, ties are common.
type Seat = (u8, u8)
type Seats = List<Seat> where 2 <= it.size <= 8

// Each settlement may halve the shares, which start as halves, so eight keep them whole.
type Picks = List<u8?> where it.size <= 8

// The garment rule by its three ranges: they halve a small garment, halve what's missing from a
// large one, and in between the smaller claim gets half of itself.
fn garment_share(own: Int, other: Int, garment: Int) -> Int {
  if garment <= min(own, other) { return garment / 2 }
  if garment >= max(own, other) { return own - (own + other - garment) / 2 }
  if own < other { own / 2 } else { garment - other / 2 }
}

fn gain_of(who: Size, rival: Size, amounts: [Amount], held: [Int]) -> Int {
  garment_share(amounts[who] * unit, amounts[rival] * unit, held[who] + held[rival]) - held[who]
}

fn objections_to(amounts: [Amount], held: [Int]) -> List<(Pair, Int)> {
  var all = List<(Pair, Int)>()
  for one in 0..held.size {
    for other in one + 1..held.size {
      all.push((Pair { one, other }, gain_of(one, other, amounts, held)))
    }
  }

  all
}

test "objections and settlements agree with a plain model" (seats: Seats, picks: Picks) {
  amounts: List<Amount> = seats.map(seat => Int(seat.0) % 9 + 1)
  var halves = List.filled_by(seats.size, who => Int(seats[who].1) % (2 * amounts[who] + 1))
  if halves.sum() % 2 == 1 {
    halves[halves.find_where(it => it > 0) else panic("odd")] -= 1
  }

  estate = halves.sum() / 2
  var held = halves.map(it => it * unit / 2)
  var work = Work(dispute_of(amounts, estate))
  for who, half in halves { work.set_share(who, Fraction(half, 2)) }
  talmud = divide(:talmud, amounts, estate)

  for pick in picks {
    :exact(division) = balance_of(work) else panic("the shares add up")
    all = objections_to(amounts, held)
    loudest = all.sorted_by(it => -it.1.abs())[0]
    expect loudest_pair(division) == loudest.0
    expect rules_that_give(division).has(:talmud) == (loudest.1 == 0)

    // As much has to be given up as is to be received.
    over =
      List.filled_by(held.size, who => held[who] * talmud.denominator - talmud.parts[who] * unit)
    expect must_change_hands(division)
      == Fraction(over.sum(it => it.abs()), 2 * unit * talmud.denominator)

    (pair, gain) = if pick is some(place) { all[Int(place) % all.size] } else { loudest }
    objection = objection_in(division, pair)
    expect objection?.gain == if gain == 0 { none } else { Fraction(gain.abs(), unit) }
    if gain > 0 {
      expect objection?.objector == pair.one and objection?.rival == pair.other
    }

    if gain < 0 {
      expect objection?.objector == pair.other and objection?.rival == pair.one
    }

    work.settle(division, pair)
    held[pair.one] += gain
    held[pair.other] -= gain
    expect work.shares == held.map(it => some(Fraction(it, unit)))
  }
}
