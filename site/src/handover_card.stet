// A handover in which the user is the giver or the receiver. A coordinator who speaks for a partner
// is both, for what the campaign hands back to it.
import calls
import widgets/dialog
import widgets/toasts
import ../../share/label { campaign_name, name_of }
import ../../src/handovers { ListedHandover, ShownHandover }
import ./layout { Field }

pub view HandoverStatus(listed: ListedHandover) {
  handover = listed.handover

  if listed.is_complete {
    <span class="status success">"Received"</span>
  } else if listed.rest_never_arrived {
    <span class="status danger">
      "{(handover.copies - handover.received).with_commas()} of {handover.copies.with_commas()} never arrived"
    </span>
  } else if handover.received > 0 {
    <span class="status warning">
      "{handover.received.with_commas()} of {handover.copies.with_commas()} received"
    </span>
  } else if listed.is_sent {
    <span class="status warning">"Sent, not yet confirmed"</span>
  } else {
    <span class="status">"Not sent yet"</span>
  }
}

pub view HandoverCard(listed: ListedHandover, may_correct: Bool) {
  live handover = listed.handover
  live decision = calls.deciding_on(@handover)
  live copies = @handover.edition.describe(@handover.copies)
  live title = if listed.is_giver and @handover.giver is none {
    "Bring {@copies} to {name_of(@handover.receiver)}, from {campaign_name}"
  } else if listed.is_giver {
    "Bring {@copies} to {name_of(@handover.receiver)}"
  } else if @handover.receiver is none {
    "Receive {@copies} from {name_of(@handover.giver)}, for {campaign_name}"
  } else {
    "Receive {@copies} from {name_of(@handover.giver)}"
  }

  var is_confirming = false

  fn report_never_arrived() {
    rest = @handover.edition.describe(@handover.copies - @handover.received)
    is_sure = await dialog.confirm(
      "Say that {rest} never arrived?",
      detail: "We'll mail {name_of(@handover.giver)}. If they turn up, you can still confirm them until the next round.",
      accept: "They never arrived",
    )
    if is_sure { await Server.handovers.report_never_arrived(@decision.seen) }
  }

  <li class="card task handover {@handover.edition.name}" tabindex="-1">
    <div class="stack">
      <h3 class="edition">{@title}</h3>
      <HandoverStatus listed={listed}/>
      if listed.is_giver and not listed.is_complete {
        if listed.rest_never_arrived and may_correct {
          <p>"Please bring the rest, or report being short."</p>
        }
        if not listed.directions.is_blank() { <p class="directions">{listed.directions}</p> }
        <small class="muted">
          "It's complete once {@handover.receiver?.name else "a coordinator from outside your partner"} confirms it."
        </small>
      }
      if listed.needs_colleague and not listed.is_complete {
        <small class="muted">
          "You've spoken for {name_of(@handover.giver)} during this campaign, so a colleague has to confirm these."
        </small>
      }
    </div>
    if not listed.is_complete and not listed.needs_colleague {
      <footer>
        if listed.is_receiver {
          <button
            class="primary"
            aria-label="Confirm receipt: {@title}"
            on.click={@is_confirming = true}
          >
            "Confirm receipt"
          </button>
          if not listed.rest_never_arrived {
            <button
              class="link"
              aria-label="The rest never arrived: {@title}"
              on.click={await report_never_arrived()}
            >
              "The rest never arrived"
            </button>
          }
        }
        if listed.is_giver {
          verb = if listed.is_sent { "Mark as not sent" } else { "Mark as sent" }
          <button
            class.primary={not listed.is_sent and not listed.is_receiver}
            aria-label="{verb}: {@title}"
            on.click={await Server.handovers.set_sent(@decision.seen, not listed.is_sent)}
          >
            {verb}
          </button>
        }
      </footer>
      if @is_confirming {
        <ReceiptDialog
          handover={@handover}
          on.confirm={await Server.handovers.confirm(@decision.seen, value)}
          on.close={@is_confirming = false}
        />
      }
    }
  </li>
}

view ReceiptDialog(handover: ShownHandover, on.confirm: Int, on.close) {
  live awaited = handover.copies - handover.received

  fn confirm(arrived: Int) {
    await on.confirm(arrived)
    toasts.show("You've confirmed {arrived.with_noun("copy", "copies")}.", kind: :success)
    await on.close()
  }

  <dialog.Dialog aria-label="Confirm receipt" on.close={on.close()}>
    <h2>"{handover.edition.label} from {name_of(handover.giver)}"</h2>
    // allow(unchecked-edit): The number is only a suggestion, and it replaces nothing that's saved.
    <form on.submit={await confirm(form)}>
      <p>
        "{@awaited.with_noun("copy is", "copies are")} still to come. Count what's in front of you, since a confirmation can't be taken back."
      </p>
      <Field
        label="How many have just arrived?"
        name="arrived"
        inputmode="numeric"
        value="{@awaited}"
        required
        autofocus
      />
      <footer>
        <button type="button" on.click={on.close()}>"Cancel"</button>
        <button class="primary">"Confirm"</button>
      </footer>
    </form>
  </dialog.Dialog>
}
