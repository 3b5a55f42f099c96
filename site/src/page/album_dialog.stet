// The album, open at one discovery or at all of them.
import icons { Icon }
import ../rules/target { Find }
import ./clicks { GuardedDialog }
import ./collection
import ./snapshot_pages { SnapshotPages }
import ./snapshots
import ./spread { Spread }

pub view AlbumDialog() {
  live count = collection.album.entries.size
  live has_snapshots = not snapshots.shelf.filed.is_empty()

  if collection.opening == :closed { return }
  <GuardedDialog class="folio album" aria-label="Album" on.close={collection.open(:closed)}>
    <div class="top">
      <h2>"Album " <span id="progress">"{@count} of {Find.all.size} found"</span></h2>
      if collection.opening != :whole and (@count > 1 or @has_snapshots) {
        <button class="ghost" on.click={collection.open(:whole)}>"See all"</button>
      }
      if collection.opening == :whole and @has_snapshots {
        <button class="ghost" on.click={snapshot_pages.skip_to()}>"Snapshots"</button>
      }
      <button class="primary" autofocus on.click={collection.open(:closed)}>"Keep looking"</button>
    </div>
    <div class="pages">
      if collection.album.is_full() {
        <p class="complete">
          <Icon name={icons.sparkles}/>
          "You've found all twelve. It took four pairs of eyes to see one orchard."
        </p>
      }
      for entry in collection.on_show key entry.find { <Spread entry={entry}/> }
      if collection.on_show.is_empty() {
        <p class="blank">
          if @has_snapshots { "No discoveries yet. " } else { "Nothing here yet. " }
          "Click on something that you can make out in the orchard, and it will be shown here as each of the four animals would see it."
        </p>
      } else if collection.opening == :whole {
        <button class="ghost start-over" on.click={collection.ask_to_empty()}>
          "Start a new album"
        </button>
      }
      if collection.opening == :whole { <SnapshotPages/> }
    </div>
  </GuardedDialog>
}
