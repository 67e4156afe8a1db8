// The card from which a coordinator opens the count, follows it and closes it.
import calls
import locale
import widgets/dialog
import ../../src/campaigns { Shown }
import ../../src/figures { Tally }
import ../../src/stages { Closing }
import ./layout { Field }

pub view OpenCountCard(campaign: Shown) {
  live decision = calls.deciding_on(campaign)

  <form class="card task" on.submit={await Server.stages.open_count(@decision.seen, form)}>
    <hgroup>
      <h2>"When the read is over"</h2>
      <p>
        "Opening the count fixes the loans, and asks each partner how many copies it holds. They need at least 48 hours."
      </p>
    </hgroup>
    <Field label="Counts are due by" name="deadline" type="datetime-local" required/>
    <footer><button>"Open the count"</button></footer>
  </form>
}

pub view CountProgressCard(campaign: Shown, tally: Tally) {
  live decision = calls.deciding_on(campaign)
  live lenders = tally.partners.count(row => row.has_lent)
  live silent =
    tally.partners.filter(row => not row.has_counted).map(row => row.partner.name).sorted()
  var is_moving = false

  fn reopen_lending() {
    is_sure = await dialog.confirm(
      "Reopen lending?",
      detail: "Partners can then correct their loans. The counts so far are kept for when you open the count again.",
      accept: "Reopen",
    )
    if is_sure { await Server.stages.reopen_lending(@decision.seen) }
  }

  <div class="card task">
    <hgroup>
      <h2>
        "{@lenders - @silent.size} of {@lenders.with_noun("lender has", "lenders have")} counted"
      </h2>
      if not @silent.is_empty() { <p>"Waiting for {locale.list(@silent)}."</p> }
    </hgroup>
    <progress
      aria-label="Lenders that have counted"
      value={@lenders - @silent.size}
      max={@lenders}
    ></progress>
    if not @silent.is_empty() and not tally.is_overdue {
      <p class="muted">
        "You can close the count once every lender has reported, or after the deadline."
      </p>
    }
    if not tally.unanswered.is_empty() { <p class="muted">{unanswered_note(tally.unanswered)}</p> }
    <footer>
      <CloseButton
        closing={Closing { campaign, figures: tally.partners }}
        silent={@silent}
        unanswered={tally.unanswered}
        is_overdue={tally.is_overdue}
      />
      <button class="link" on.click={@is_moving = true}>"Move the deadline"</button>
      <button class="link" on.click={await reopen_lending()}>"Reopen lending"</button>
    </footer>
  </div>
  if @is_moving {
    <DeadlineDialog
      title="Move the deadline"
      accept="Move it"
      on.choose={await Server.stages.open_count(@decision.seen, value)}
      on.close={@is_moving = false}
    />
  }
}

fn unanswered_note(names: [Text]) -> Text {
  verb = if names.size == 1 { "hasn't" } else { "haven't" }
  "{locale.list(names)} lent nothing and {verb} answered. That doesn't hold up closing, but any copies there won't be counted."
}

view CloseButton(closing: Closing, silent: List<Text>, unanswered: List<Text>, is_overdue: Bool) {
  live decision = calls.deciding_on(closing)

  fn close() {
    var detail = "The missing copies will be shared out, and every partner will see the counts and its handovers."
    if not silent.is_empty() {
      detail += " {locale.list(silent)} will be set aside, and will neither give nor receive any copies."
    }

    if not unanswered.is_empty() { detail += " {unanswered_note(unanswered)}" }

    if await dialog.confirm("Close the count?", detail: detail, accept: "Close and settle") {
      await Server.stages.close_count(@decision.seen)
    }
  }

  <button
    class.primary={silent.is_empty()}
    disabled={not silent.is_empty() and not is_overdue}
    on.click={await close()}
  >
    "Close the count"
  </button>
}

pub view DeadlineDialog(title: Str, accept: Str, children: view(), on.choose: Moment, on.close) {
  fn choose(deadline: Moment) {
    await on.choose(deadline)
    on.close()
  }

  <dialog.Dialog aria-label={title} on.close={on.close()}>
    <h2>{title}</h2>
    <form on.submit={await choose(form)}>
      children()
      <Field label="Counts are due by" name="deadline" type="datetime-local" required autofocus/>
      <footer>
        <button type="button" on.click={on.close()}>"Cancel"</button>
        <button class="primary">{accept}</button>
      </footer>
    </form>
  </dialog.Dialog>
}
