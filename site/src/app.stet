import site
import widgets/dialog
import widgets/tooltips
import ./page/album_dialog { AlbumDialog }
import ./page/bar { Bar }
import ./page/blackout { ReloadNotice }
import ./page/clicks { GuardedPage }
import ./page/collection
import ./page/compare_dialog { CompareDialog }
import ./page/keys
import ./page/notes { Notes }
import ./page/snapshots
import ./page/stage { Stage }
import ./page/strip { Strip }
import ./page/whereabouts
import ./rules/album { Album }
import ./rules/visit { Visit }

const config = site.Config { base: "./", wasm: ["site/src/page/studio"] }

// No handler or task makes a new visit, which would be a way into the pigeon without a jump.
claim never uses Visit.new except [whereabouts.arrival]

// The saved album changes in just two ways: by a discovery, and by her asking to empty it. All
// else that's saved is a snapshot, and `snapshots.write` claims to touch just the one.
claim never uses Storage.set except [collection.discover, collection.ask_to_empty, snapshots.write]
claim never uses Album.new except [collection.saved, collection.ask_to_empty]

// A snapshot changes in just two ways too: by being saved, and by her asking to delete it.
claim never uses snapshots.write except [snapshots.save, snapshots.ask_to_delete]

// No dialog goes around the guard against a double click that closes it.
claim never uses dialog.Dialog except [clicks.GuardedDialog]

view Page() {
  <GuardedPage class="app dark" on.mount={blackout.watch_canvases()} on.keydown={keys.press(event)}>
    <Bar/>
    <Stage/>
    <Strip/>
    <Notes/>
    <AlbumDialog/>
    <CompareDialog/>
    <dialog.ConfirmDialog/>
    <ReloadNotice/>
    <tooltips.Tooltips/>
  </GuardedPage>
}
