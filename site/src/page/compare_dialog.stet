// The present view, through all four pairs of eyes.
import ../rules/vantage { Vantage }
import ./clicks { GuardedDialog }
import ./comparing
import ./foursome { Foursome }
import ./snapshots { Outcome }
import ./title_form { TitleForm }
import ./words

pub view CompareDialog() {
  vantage = comparing.shown else return

  <GuardedDialog class="folio comparison" aria-label="Comparison" on.close={comparing.close()}>
    <div class="top">
      <h2>"Four pairs of eyes " <span id="vantage">{words.vantage(vantage)}</span></h2>
      <button autofocus on.click={comparing.close()}>"Close"</button>
    </div>
    <div class="pictures">
      <Keep vantage={vantage}/>
      <Foursome vantage={vantage}/>
    </div>
  </GuardedDialog>
}

view Keep(vantage: Vantage) {
  var outcome: Outcome? = none

  <TitleForm
    present={snapshots.shelf.snapshot_of(vantage)?.snapshot.title else ""}
    outcome={edit @outcome}
    on.save={@outcome = snapshots.keep(vantage, value)}
  >
    <button class="primary">"Keep"</button>
  </TitleForm>
}
