// What settling again would do, for a coordinator to look over before they start the round.
import calls
import widgets/dialog
import ../../src/rounds { Preview }
import ./records_table { RecordsTable }
import ./settlement_tab { RoundFigures }

// This leads a coordinator from the handovers to the preview.
pub view WaitingCard(preview: Preview, on.open) {
  <div class="card task to-do next-round">
    <hgroup>
      <h2>"{preview.basis.waiting.size.with_noun("correction is", "corrections are")} waiting"</h2>
      <p>"Nothing changes until a coordinator settles again."</p>
    </hgroup>
    <footer><button on.click={on.open()}>"Preview the next round"</button></footer>
  </div>
}

pub view NextRoundTab(preview: Preview, on.start) {
  live decision = calls.deciding_on(preview.basis)
  live round = preview.statement.round

  fn settle_again() {
    is_sure = await dialog.confirm(
      "Start round {@round}?",
      detail: "Whatever hasn't been confirmed will be withdrawn, and every partner will see the corrections. After that, the count can't be reopened.",
      accept: "Start the round",
    )
    if not is_sure { return }
    await Server.rounds.settle_again(@decision.seen, preview.spares_trips)
    await on.start()
  }

  <div class="card task next-round">
    <hgroup>
      <h2>"A preview of round {@round}"</h2>
      <p>
        "Only coordinators can see it. Once it starts, the partners whose loss or handovers change are mailed."
      </p>
    </hgroup>
    if preview.obstacle is some(why) { <p class="alert warning">{why}</p> }
    <footer>
      <button
        class="primary"
        disabled={preview.obstacle is not none}
        on.click={await settle_again()}
      >
        "Settle again"
      </button>
    </footer>
  </div>
  <RoundFigures statement={preview.statement}/>
  if not preview.withdrawn.is_empty() {
    <section class="settled withdrawn">
      <h2>"What it withdraws"</h2>
      <RecordsTable records={preview.withdrawn} label="What it withdraws" has_ended={true}/>
    </section>
  }
  <section class="settled records">
    <h2>"New handovers"</h2>
    <RecordsTable records={preview.handovers} label="New handovers" has_ended={false}/>
  </section>
}
