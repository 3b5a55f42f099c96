// A field for a snapshot's title, with the caller's buttons, and what came of saving it.
import ./snapshots { Outcome }
import ./words

// The field offers the `present` title until she types another. Typing clears the `outcome`.
pub view TitleForm(present: Str, edit outcome: Outcome?, on.save: Text, children: view()) {
  var typed: Text? = none

  live title: Text = @typed else present
  live is_saved = @outcome is some(:kept | :retitled)

  fn submit() {
    on.save(@title)
    if @is_saved { @typed = none }
  }

  <form on.submit={submit()}>
    <input
      aria-label="Title"
      placeholder="A title for the snapshot"
      autocomplete="off"
      value={@title}
      on.input={
        @typed = value
        @outcome = none
      }
    />
    children()
    <p role="status" class.is-refusal={not @is_saved}>
      if @outcome is some(it) { {words.outcome(it)} }
    </p>
  </form>
}
