// The part of the album that has the snapshots.
import ../rules/shelf { Filed, most_snapshots }
import ./clicks { GuardedDialog }
import ./foursome { Foursome }
import ./go_there { GoThere }
import ./snapshots { Deletion, Outcome }
import ./title_form { TitleForm }
import ./words

// The keyboard comes along, so that Tab goes on from the snapshots.
pub fn skip_to() {
  Window.focus("snapshots")
  Window.scroll_to("snapshots")
}

pub view SnapshotPages() {
  live shelf = snapshots.shelf

  if @shelf.filed.is_empty() and @shelf.left_out == 0 { return }
  <section id="snapshots" aria-label="Snapshots" tabindex="-1">
    <h2>"Snapshots " <span id="kept">"{@shelf.filed.size} of {most_snapshots} kept"</span></h2>
    if @shelf.left_out > 0 {
      <p id="left-out" class="alert warning">
        "{@shelf.left_out.with_noun("snapshot", "snapshots")} couldn't be read."
      </p>
    }
    for filed in @shelf.filed.reversed() { <SnapshotPage filed={filed}/> }
  </section>
}

view SnapshotPage(filed: Filed) {
  var is_retitling = false
  var deletion: Deletion? = none

  <article class="snapshot">
    <header>
      <div class="title">
        <h3>{filed.snapshot.title}</h3>
        <small>{words.vantage(filed.snapshot.vantage)}</small>
      </div>
      <div class="buttons">
        <GoThere title={filed.snapshot.title} goal={filed.snapshot.vantage}/>
        <button
          class="ghost"
          aria-label="Retitle {filed.snapshot.title}"
          on.click={@is_retitling = true}
        >
          "Retitle"
        </button>
        <button
          class="ghost"
          aria-label="Delete {filed.snapshot.title}"
          on.click={@deletion = await snapshots.ask_to_delete(filed)}
        >
          "Delete"
        </button>
      </div>
    </header>
    if @deletion is some(:not_deleted) {
      <p class="alert danger" role="alert">"The browser couldn't delete it."</p>
    }
    <Foursome vantage={filed.snapshot.vantage}/>
    if @is_retitling {
      <Retitle filed={filed} on.close={@is_retitling = false}/>
    }
  </article>
}

view Retitle(filed: Filed, on.close) {
  var outcome: Outcome? = none

  fn save(typed: Str) {
    result = snapshots.retitle(filed.id, typed)
    if result is some(:retitled) { on.close() } else { @outcome = result }
  }

  <GuardedDialog aria-label="Retitle" on.close={on.close()}>
    <h2>"Retitle the snapshot"</h2>
    <TitleForm present={filed.snapshot.title} outcome={edit @outcome} on.save={save(value)}>
      <button class="primary">"Save"</button>
      <button type="button" on.click={on.close()}>"Cancel"</button>
    </TitleForm>
  </GuardedDialog>
}
