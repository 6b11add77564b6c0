// The slider for the estate's size, which stays in view as the page scrolls.
import icons { Icon }
import ./fraction { Fraction }
import ./labels { Exact }
import ./pouring
import ./study

pub view EstateBar() {
  live estate: Int = study.current.estate
  live total = study.current.total()

  <section class="estate-bar" aria-label="The estate">
    <label class="size">
      <span>"Estate"</span>
      <input
        type="number"
        step="1"
        value={@estate}
        on.focus={pouring.stop()}
        on.change={study.set_estate(value)}
      />
    </label>
    <div class="scale">
      <input
        type="range"
        aria-label="Slide the estate"
        min="0"
        max={@total}
        value={@estate}
        style.--filled="{100.0 * F64(@estate) / F64(@total)}%"
        // By this, presses.stet first enters any figure that's still being typed.
        data-moves-estate-at="pointerdown"
        on.pointerdown={pouring.stop()}
        on.input={study.set_estate(value)}
      />
      <div class="marks">
        <span>"0"</span>
        <span>"half the claims, " <Exact number={Fraction(@total, 2)}/></span>
        <span>"all, {@total.with_commas()}"</span>
      </div>
    </div>
    <PourButton/>
  </section>
}

view PourButton() {
  <button
    class="primary pour"
    on.click={if pouring.is_on { pouring.stop() } else { pouring.start() }}
  >
    if pouring.is_on {
      <Icon name={icons.pause}/>"Pause"
    } else {
      <Icon name={icons.droplet}/>"Pour"
    }
  </button>
}
