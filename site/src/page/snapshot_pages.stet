// The part of the album that has the snapshots.
import ../rules/shelf { Filed, most_snapshots }
import ./foursome { Foursome }
import ./snapshots
import ./words

pub view SnapshotPages() {
  live shelf = snapshots.shelf

  if @shelf.filed.is_empty() and @shelf.left_out == 0 { return }
  <section id="snapshots" aria-label="Snapshots">
    <h2>"Snapshots " <span id="kept">"{@shelf.filed.size} of {most_snapshots} kept"</span></h2>
    if @shelf.left_out > 0 {
      <p id="left-out" class="alert warning">
        "{@shelf.left_out.with_noun("snapshot", "snapshots")} couldn't be read."
      </p>
    }
    for filed in @shelf.filed.reversed() { <SnapshotPage filed={filed}/> }
  </section>
}

view SnapshotPage(filed: Filed) {
  <article class="snapshot">
    <header>
      <div>
        <h3>{filed.snapshot.title}</h3>
        <small>{words.vantage(filed.snapshot.comparison)}</small>
      </div>
    </header>
    <Foursome comparison={filed.snapshot.comparison}/>
  </article>
}
