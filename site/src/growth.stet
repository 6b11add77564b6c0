// How each award grows with the estate.
import ./amounts { Amount, largest_of }
import ./vessels { Mark, Rule, held, top_mark, volume }

pub data Corner { estate: F64, award: F64 }

// One claimant's award at every estate, as the corners of a line that's straight between them.
pub fn corners(rule: Rule, amounts: [Amount], who: Size) -> List<Corner> {
  largest = largest_of(amounts)
  edges(rule, amounts).map(mark => Corner {
    estate: F64(volume(rule, amounts, largest, mark)) / 2.0,
    award: F64(held(rule, amounts[who], largest, mark)) / 2.0,
  })
}

// The marks at which a chamber begins or ends, since only there can a line bend.
fn edges(rule: Rule, amounts: [Amount]) -> List<Mark> {
  top = top_mark(rule, largest_of(amounts))
  var marks = Set<Mark>.of([0, top])
  for amount in amounts {
    match rule {
      :proportional => {}
      :equal_awards => marks.add(2 * amount)
      :equal_losses => marks.add(top - 2 * amount)
      :talmud => {
        marks.add(amount)
        marks.add(top - amount)
      }
    }
  }

  marks.keys().sorted()
}

// Moves labels apart until they're `gap` from each other, keeping their order and staying at or
// before `limit`.
pub fn spread(wanted: [F64], gap: F64, limit: F64) -> List<F64> {
  var order = List.filled_by(wanted.size, i => i)
  order.sort_with((a, b) => wanted[a] < wanted[b])
  var places = wanted.map(place => place)
  for i in 1..order.size {
    places[order[i]] = max(places[order[i]], places[order[i - 1]] + gap)
  }

  var room = limit
  for label in reverse order {
    places[label] = min(places[label], room)
    room = places[label] - gap
  }

  places
}
