import site
import widgets/dialog
import widgets/tooltips
import ./page/album_dialog { AlbumDialog }
import ./page/bar { Bar }
import ./page/keys
import ./page/notes { Notes }
import ./page/ribbon { Ribbon }
import ./page/stage { Stage }

const config = site.Config { base: "./", wasm: ["site/src/page/studio"] }

view Page() {
  <main class="app dark" on.keydown={keys.press(event)}>
    <Bar/>
    <Stage/>
    <Ribbon/>
    <Notes/>
    <AlbumDialog/>
    <dialog.ConfirmDialog/>
    <tooltips.Tooltips/>
  </main>
}
