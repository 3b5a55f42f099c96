// The present view, through all four pairs of eyes.
import widgets/dialog
import ./comparing
import ./foursome { Foursome }
import ./words

pub view CompareDialog() {
  comparison = comparing.shown else return

  <dialog.Dialog class="folio comparison" aria-label="Comparison" on.close={comparing.close()}>
    <div class="top">
      <h2>"Four pairs of eyes " <span id="vantage">{words.vantage(comparison)}</span></h2>
      <button autofocus on.click={comparing.close()}>"Close"</button>
    </div>
    <div class="pictures"><Foursome comparison={comparison}/></div>
  </dialog.Dialog>
}
