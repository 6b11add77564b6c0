// The line that names the case being studied.
import icons { Icon }
import ./cases

pub view CaseStrip() {
  <section class="case-strip" aria-label="This case">
    <p>
      if cases.classic is some(classic) {
        <strong>"{classic.title}. "</strong>{classic.story}
      } else {
        <strong>"A case of your own."</strong>
      }
    </p>
    <div class="row">
      <button
        class="ghost"
        on.click={
          Window.focus("casebook")
          Window.scroll_to("casebook")
        }
      >
        <Icon name={icons.book_open}/>"Other cases"
      </button>
    </div>
  </section>
}
