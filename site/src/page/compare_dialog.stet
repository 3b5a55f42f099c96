// The present view, through all four pairs of eyes.
import ../rules/comparison { Comparison }
import ./clicks { GuardedDialog }
import ./comparing
import ./foursome { Foursome }
import ./snapshots { Outcome }
import ./title_form { TitleForm }
import ./words

pub view CompareDialog() {
  comparison = comparing.shown else return

  <GuardedDialog class="folio comparison" aria-label="Comparison" on.close={comparing.close()}>
    <div class="top">
      <h2>"Four pairs of eyes " <span id="vantage">{words.vantage(comparison)}</span></h2>
      <button autofocus on.click={comparing.close()}>"Close"</button>
    </div>
    <div class="pictures">
      <Keep comparison={comparison}/>
      <Foursome comparison={comparison}/>
    </div>
  </GuardedDialog>
}

view Keep(comparison: Comparison) {
  var outcome: Outcome? = none

  <TitleForm
    present={snapshots.shelf.snapshot_of(comparison)?.snapshot.title else ""}
    outcome={edit @outcome}
    on.save={@outcome = snapshots.keep(comparison, value)}
  >
    <button class="primary">"Keep"</button>
  </TitleForm>
}
