// The row of claimants, whose names and claims are edited in place.
import icons { Icon }
import ./amounts { Amount, max_amount, max_claimants }
import ./dispute { Claimant, letter }
import ./labels { Seal }
import ./pouring
import ./study

pub view ClaimsEditor() {
  fn add() {
    study.add_claimant()
    Window.focus("name-{study.current.claimants.size - 1}")
  }

  <section class="claims" aria-labelledby="claims-title">
    <h2 id="claims-title">"Claims"</h2>
    <div class="claimants" tabindex="-1">
      for who, claimant in study.current.claimants key who {
        <ClaimantFields who={who} claimant={claimant}/>
      }
      if study.current.can_add() {
        <button class="ghost" on.click={add()}><Icon name={icons.plus}/>"Add a claimant"</button>
      } else {
        <small class="muted">"The page holds up to {max_claimants} claimants."</small>
      }
    </div>
  </section>
}

view ClaimantFields(who: Size, claimant: Claimant) {
  <div class="claimant">
    <Seal who={who}/>
    <input
      id="name-{who}"
      class="claimant-name"
      aria-label="Name of {letter(who)}"
      placeholder="Claimant {letter(who)}"
      dir="auto"
      maxlength="30"
      autocomplete="off"
      value={claimant.name}
      on.input={study.rename(who, value)}
    />
    <input
      class="claimant-amount"
      type="number"
      aria-label="Claim of {letter(who)}"
      min="1"
      max={max_amount}
      value={claimant.amount}
      // A pour that stopped only as the field was left would turn a press on Pause into Pour.
      on.focus={pouring.stop()}
      on.change={study.set_amount(who, value)}
    />
    if study.current.can_remove() {
      <button
        class="ghost icon small"
        aria-label="Remove {letter(who)}"
        // The next claimant slides under the pointer, so a double click would remove two.
        on.click={if event.click_count <= 1 { study.remove_claimant(who) }}
      >
        <Icon name={icons.x}/>
      </button>
    }
  </div>
}
