// The small pieces that every part of the page is written with.
import ./dispute { Dispute, letter }
import ./fraction { Fraction }

// An exact number, with its fraction set small.
pub view Exact(number: Fraction) {
  mixed = number.mixed()

  <span class="exact">
    if mixed.over == 0 {
      {mixed.wholes.with_commas()}
    } else {
      if mixed.wholes > 0 { "{mixed.wholes.with_commas()} " }
      <span class="fraction">
        <sup>{mixed.over.with_commas()}</sup>"/"<sub>{mixed.under.with_commas()}</sub>
      </span>
    }
  </span>
}

// A quiet decimal, to follow a fraction that's too fine to read. Any other number gets nothing.
pub view Roughly(number: Fraction) {
  if number.denominator > 100 { " " <small class="roughly">"≈ {number.decimal()}"</small> }
}

// A claimant's letter, in their color. The style sheet draws the letter.
pub view Seal(who: Size) {
  <span class="seal who-{who}" role="img" aria-label={letter(who)}></span>
}

// A name may be in Hebrew, so it's kept from reordering the English around it.
pub view Name(dispute: Dispute, who: Size) {
  <span class="name"><Seal who={who}/><bdi>{dispute.name(who)}</bdi></span>
}

// For a width or a position, to two places.
pub fn percent(part: Fraction, of: F64 = 1.0) -> F64 {
  (part.to_float() / of * 10_000.0).round() / 100.0
}
