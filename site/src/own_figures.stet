// The forms in which a partner reports its own figures.
import editing { Draft }
import widgets/toasts
import ../../share/copies { no_copies }
import ../../src/figures { Figures }
import ./layout { Field }

pub view LoanCard(campaign_id: Str, own: Figures) {
  var draft = Draft.of(own.lent)

  <form
    class="card task"
    class.to-do={own.lent == no_copies}
    edits={edit @draft}
    key={own.partner.id}
    on.submit={
      await Server.figures.record_loan(campaign_id, own.partner.id, form)
      toasts.show("Your loan has been saved.", kind: :success)
    }
  >
    <hgroup>
      <h2>"How many copies is {own.partner.name} lending?"</h2>
      <p>"Give your total so far. You can change it until the count opens."</p>
    </hgroup>
    <div class="copies-fields">
      <Field label="Regular print" inputmode="numeric" value={edit @draft.regular} required/>
      <Field label="Large print" inputmode="numeric" value={edit @draft.large_print} required/>
    </div>
    <footer><button class="primary">"Save loan"</button></footer>
  </form>
}

// The fields start blank, so that nobody reports a zero without meaning it.
pub view CountCard(campaign_id: Str, own: Figures) {
  var draft = Draft.of(own.held)

  <form
    class="card task"
    class.to-do={not own.has_counted}
    edits={edit @draft}
    key={own.partner.id}
    on.submit={
      await Server.figures.record_count(campaign_id, own.partner.id, form)
      toasts.show("Your count has been saved.", kind: :success)
    }
  >
    <hgroup>
      <h2>"How many copies is {own.partner.name} holding?"</h2>
      <p>
        "Count every copy from the campaign, whoever lent it. You can change this until the count closes."
      </p>
    </hgroup>
    <div class="copies-fields">
      <Field label="Regular print" inputmode="numeric" value={edit @draft.regular} required/>
      <Field label="Large print" inputmode="numeric" value={edit @draft.large_print} required/>
    </div>
    <footer><button class="primary">"Save count"</button></footer>
  </form>
}
