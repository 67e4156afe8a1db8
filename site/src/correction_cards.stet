// The forms in which copies are reported once the count is closed.
import calls
import editing { Draft }
import widgets/toasts
import ../../share/copies { Edition }
import ../../share/correction { Correction, Direction, TypedChange, no_correction }
import ../../share/label { name_of }
import ../../src/corrections { Reporter, ShownCorrection }
import ./layout { Field }

pub view CorrectionCard(reporter: Reporter) {
  live name = name_of(reporter.partner)
  live regular = Edition.regular.describe(reporter.held.regular)
  var draft = Draft.of((reporter.waiting else no_correction).as_typed())

  <form
    class="card task correction"
    class.to-do={reporter.needs_checking}
    aria-label="Correction for {@name}"
    edits={edit @draft}
    key={form_key(reporter)}
    on.submit={
      await Server.corrections.report(reporter.since, reporter.party, form)
      toasts.show("Your change has been saved.", kind: :success)
    }
  >
    <hgroup>
      <h3>"Has {@name} found copies, or is it short?"</h3>
      <p>
        "As far as we know, it holds {@regular} and {reporter.held.large_print.with_commas()} in large print, which includes any that it has sent until they're confirmed. Confirm any arrivals first. Then give the total found or short since the last round, which replaces any correction that's waiting."
      </p>
    </hgroup>
    if reporter.needs_checking and reporter.waiting is some(waiting) {
      <p class="alert warning to-check">
        "This correction needs checking. Copies that {@name} {dealings(waiting)} have been confirmed since it was saved, so they may be counted twice. Change it, withdraw it, or save it again if it's still right."
      </p>
    }
    <ChangeFields edition={Edition.regular} change={edit @draft.regular}/>
    <ChangeFields edition={Edition.large_print} change={edit @draft.large_print}/>
    if reporter.waiting is some(waiting) { <WaitingNote words={waiting.describe()}/> }
    <footer>
      <button>"Save correction"</button>
      if reporter.waiting is some(waiting) {
        <WithdrawButton reporter={reporter} correction={waiting}/>
      }
    </footer>
  </form>
}

// What a partner did with the confirmed copies that this correction may cover.
fn dealings(correction: Correction) -> Str {
  changes = Edition.all.map(edition => correction.in_edition(edition))
  match (changes.any(it => it < 0), changes.any(it => it > 0)) {
    (true, true) => "handed over or received"
    (true, false) => "handed over"
    (false, _) => "received"
  }
}

// Each direction has a field of its own, and their keys stop a reload from putting a number that
// was typed for one into the other.
view ChangeFields(edition: Edition, edit change: Draft<TypedChange>) {
  live direction: Direction = if @change.found.is_on() { :found } else { :short }

  // Whatever has been typed stays, even if it isn't a number.
  fn choose(chosen: Direction) {
    typed = copy if @direction is :found { @change.found } else { @change.short }
    copies = typed.value() else 0
    @change.set(if chosen is :found { :found(copies) } else { :short(copies) })
    if typed.value() is not none { return }
    match chosen {
      :found => editing.enter_invalid(edit @change.found, typed.text())
      :short => editing.enter_invalid(edit @change.short, typed.text())
    }
  }

  <div class="copies-fields">
    if @direction is :found {
      <Field
        key="found"
        label={edition.label}
        inputmode="numeric"
        value={edit @change.found}
        required
      />
    } else {
      <Field
        key="short"
        label={edition.label}
        inputmode="numeric"
        value={edit @change.short}
        required
      />
    }
    <select
      aria-label="{edition.label}: found or short"
      value={@direction}
      form-part={edit @change}
      on.change={choose(value)}
    >
      for option in Direction.all {
        <option value={option.name}>{option.label}</option>
      }
    </select>
  </div>
}

// The fields start blank, so that nobody reports a zero without meaning it.
pub view LateCountCard(reporter: Reporter) {
  var draft = Draft.of(reporter.waiting?.as_count())

  partner = reporter.partner else return

  <form
    class="card task late-count"
    class.to-do={reporter.waiting is none}
    edits={edit @draft}
    key={form_key(reporter)}
    on.submit={
      await Server.corrections.send_late_count(reporter.since, partner.id, form)
      toasts.show("Your late count has been saved.", kind: :success)
    }
  >
    <hgroup>
      <h2>"{partner.name} is set aside"</h2>
      <p>
        "The count closed with nothing from {partner.name}, so its loan was left out of the settlement. To join the next round, send a late count of every copy that it holds, whoever lent it, even if that's 0."
      </p>
    </hgroup>
    <div class="copies-fields">
      <Field label="Regular print" inputmode="numeric" value={edit @draft.regular} required/>
      <Field label="Large print" inputmode="numeric" value={edit @draft.large_print} required/>
    </div>
    if reporter.waiting is some(waiting) { <WaitingNote words={waiting.describe_as_count()}/> }
    <footer>
      <button class="primary">"Send late count"</button>
      if reporter.waiting is some(waiting) {
        <WithdrawButton reporter={reporter} correction={waiting}/>
      }
    </footer>
  </form>
}

// What was typed before the campaign was settled again may have been taken in since.
fn form_key(reporter: Reporter) -> Text {
  "{reporter.partner?.id else ""} {reporter.since.revision} {reporter.since.round}"
}

view WaitingNote(words: Str) {
  <p class="alert waiting">
    "Waiting for the next round: {words}. Until then, no other partner sees these numbers."
  </p>
}

view WithdrawButton(reporter: Reporter, correction: Correction) {
  live decision =
    calls.deciding_on(ShownCorrection { since: reporter.since, party: reporter.party, correction })

  <button type="button" class="link" on.click={await Server.corrections.withdraw(@decision.seen)}>
    "Withdraw it"
  </button>
}
