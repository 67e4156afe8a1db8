// What settling again would do, for a coordinator to look over before they start the round.
import calls
import widgets/dialog
import ../../src/rounds { Preview }
import ./records_table { RecordsTable }
import ./settlement_tab { RoundFigures, spared_count }

// This leads a coordinator from the handovers to the preview.
pub view WaitingCard(preview: Preview, on.open) {
  <div class="card task to-do next-round">
    <hgroup>
      <h2>"{preview.basis.waiting.size.with_noun("correction is", "corrections are")} waiting"</h2>
      <p>"Nothing changes until a coordinator settles again."</p>
    </hgroup>
    <footer><button on.click={on.open()}>"Preview the next round"</button></footer>
  </div>
}

// `usual` spares no trips. Give this a key for its round, so that the box starts unticked for each.
pub view NextRoundTab(usual: Preview, on.start) {
  var is_ticked = false
  live asked = Server.rounds.preview(usual.basis.since.campaign_id, @is_ticked)
  live preview: Preview = if @asked is some(some(answer)) { answer } else { usual }
  live is_behind = @preview.spares_trips != @is_ticked
  live decision = calls.deciding_on(@preview.basis)
  live round = @preview.statement.round

  // The round goes by the preview that's shown, and not by the box.
  fn settle_again() {
    spares_trips = @preview.spares_trips
    is_sure = await dialog.confirm(
      "Start round {@round}?",
      detail: "Whatever hasn't been confirmed will be withdrawn, and every partner will see the corrections. After that, the count can't be reopened.",
      accept: "Start the round",
    )
    if not is_sure { return }
    await Server.rounds.settle_again(@decision.seen, spares_trips)
    await on.start()
  }

  <div class="card task next-round">
    <hgroup>
      <h2>"A preview of round {@round}"</h2>
      <p>
        "Only coordinators can see it. Once it starts, the partners whose loss or handovers change are mailed."
      </p>
    </hgroup>
    <div class="stack sparing">
      <label>
        <input type="checkbox" data-never-store="" checked={edit @is_ticked}/>
        "Spare trips for one copy"
      </label>
      <p role="status">
        if @is_behind {
          "Working out which trips can be spared…"
        } else if @is_ticked {
          {sparing_summary(@preview)}
        }
      </p>
    </div>
    for warning in @preview.basis.to_check key warning.party {
      <p class="alert warning">
        "The correction for {warning.name} needs checking: copies that it may cover have been confirmed since it was saved. If you settle now, they may be counted twice."
      </p>
    }
    if @preview.obstacle is some(why) { <p class="alert warning">{why}</p> }
    <footer>
      <button
        class="primary"
        disabled={@preview.obstacle is not none or @is_behind}
        on.click={await settle_again()}
      >
        "Settle again"
      </button>
    </footer>
  </div>
  <RoundFigures statement={@preview.statement}/>
  if not @preview.withdrawn.is_empty() {
    <section class="settled withdrawn">
      <h2>"What it withdraws"</h2>
      <RecordsTable records={@preview.withdrawn} label="What it withdraws" has_ended={true}/>
    </section>
  }
  <section class="settled records">
    <h2>"New handovers"</h2>
    <RecordsTable records={@preview.handovers} label="New handovers" has_ended={false}/>
  </section>
}

fn sparing_summary(preview: Preview) -> Text {
  spared = spared_count(preview.statement)
  summary =
    "{if spared == 0 { "No trips are" } else { spared.with_noun("trip is", "trips are") }} spared."
  left = preview.handovers.count(it => it.handover.copies == 1)
  if left == 0 { return summary }
  "{summary} {left.with_noun("trip for one copy stays", "trips for one copy stay")}, or someone would end up a whole copy or more from their exact share."
}
