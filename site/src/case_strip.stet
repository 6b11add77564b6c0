// The line that names the case being studied, with the buttons that keep it.
import icons { Icon }
import widgets/dialog
import ./address
import ./cases
import ./pouring
import ./study

pub view CaseStrip() {
  var is_saving = false

  <section class="case-strip" aria-label="This case">
    <p>
      match study.named_case {
        some(:classic(classic)) => { <strong>"{classic.title}. "</strong>{classic.story} }
        some(:saved(own)) => <strong><bdi>{own.title}</bdi></strong>
        none => <strong>"A case of your own."</strong>
      }
    </p>
    <div class="row">
      <button
        class="ghost"
        on.click={
          Window.focus("casebook")
          Window.scroll_to("casebook")
        }
      >
        <Icon name={icons.book_open}/>"Other cases"
      </button>
      <button
        class="ghost"
        on.click={
          pouring.stop()
          @is_saving = true
        }
      >
        <Icon name={icons.bookmark}/>"Save case"
      </button>
      <button class="ghost" on.click={address.copy_link()}>
        <Icon name={icons.link}/>"Copy link"
      </button>
    </div>
    if @is_saving { <SaveDialog on.close={@is_saving = false}/> }
  </section>
}

view SaveDialog(on.close) {
  var title = ""

  fn save() {
    if @title.is_blank() { return }
    if cases.save(@title.trim()) { on.close() }
  }

  <dialog.Dialog aria-label="Save this case" on.close={on.close()}>
    <form on.submit={save()}>
      <h2>"Save this case"</h2>
      <label>
        "Title"
        <input autofocus dir="auto" maxlength="60" autocomplete="off" value={edit @title}/>
      </label>
      <small class="muted">"The claims and the estate are kept in this browser."</small>
      <footer>
        <button type="button" on.click={on.close()}>"Cancel"</button>
        <button class="primary" disabled={@title.is_blank()}>"Save"</button>
      </footer>
    </form>
  </dialog.Dialog>
}
