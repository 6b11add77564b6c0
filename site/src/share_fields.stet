// A field for each claimant's share, and the buttons that fill and empty them.
import ./dispute { letter }
import ./fraction { Fraction }
import ./labels { Name, Roughly }
import ./notation { read_share, write_share }
import ./pouring
import ./study
import ./vessels { Rule }
import ./warnings { warn }
import ./wording
import ./work { Refusal }

pub view ShareFields() {
  <article class="sheet">
    <hgroup>
      <h3>"Your shares"</h3>
      <p>"Write each like 75, 1/2 or 6,666 2/3. An empty field counts as 0."</p>
    </hgroup>
    for who, field in study.shares key who { <ShareField who={who} field={field}/> }
    <div class="fillers">
      <span class="muted">"Fill in"</span>
      for rule in Rule.all {
        <button
          class="small"
          aria-label="Fill in {wording.title(rule)}"
          on.click={study.fill_shares(rule)}
        >
          {wording.title(rule)}
        </button>
      }
      <button class="ghost small" on.click={study.clear_shares()}>"Clear"</button>
    </div>
  </article>
}

view ShareField(who: Size, field: Fraction?) {
  live amount = study.current.claimants[who].amount.with_commas()

  fn enter(text: Str) {
    study.set_share(who, read_share(text)) catch refusal {
      warn("Share of {letter(who)}: {reason(refusal, @amount)}")
    }
  }

  <div class="share">
    <label for="share-{who}">
      <Name dispute={study.current} who={who}/> " " <small>"claims {@amount}"</small>
    </label>
    <input
      id="share-{who}"
      aria-label="Share of {letter(who)}"
      autocomplete="off"
      spellcheck="false"
      // By this, presses.stet keeps a button still while a press on it enters the share.
      data-figure=""
      value={write_share(field)}
      on.focus={pouring.stop()}
      on.change={enter(value)}
    />
    <span class="decimal">
      if field is some(share) { <Roughly number={share}/> }
    </span>
  </div>
}

fn reason(refusal: Refusal, amount: Str) -> Text {
  match refusal {
    :unreadable => "Write a whole number or a fraction, like 75, 1/2 or 6,666 2/3."
    :over_claim => "That is more than their claim of {amount}."
    :too_fine => wording.too_fine()
  }
}
