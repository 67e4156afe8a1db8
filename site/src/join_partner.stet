// Where someone says which partner they speak for, and waits to be let in.
import editing { Draft }
import text_search
import widgets/combobox
import ../../src/partners { PartnerDetails }
import ../../src/seats { Choice }
import ./partner_forms { PartnerFields }

pub view JoinPartner() {
  live loaded = Server.seats.application()
  var is_proposing = false

  application = @loaded else return

  <div class="card stack short-form">
    if application.asked_for is some(name) {
      <h2>"You've asked to join {name}"</h2>
      <p class="muted">"A coordinator or one of your colleagues will let you in."</p>
      <button on.click={await Server.seats.withdraw()}>"Withdraw my request"</button>
    } else if @is_proposing or application.choices.is_empty() {
      <h2>"Add your library, school or shop"</h2>
      <ProposeForm/>
      if not application.choices.is_empty() {
        <button class="link" on.click={@is_proposing = false}>
          "Choose from the list instead"
        </button>
      }
    } else {
      <h2>"Join your library, school or shop"</h2>
      <AskForm choices={application.choices}/>
      <button class="link" on.click={@is_proposing = true}>"Mine isn't listed"</button>
    }
  </div>
}

view AskForm(choices: List<Choice>) {
  var search = ""
  live options = choices
    .filter(choice => text_search.contains(choice.name, @search))
    .sorted_by(choice => text_search.fold(choice.name))
    .map(choice => combobox.Option { value: choice.id, label: choice.name })

  // allow(unchecked-edit): The choices are only offered, and the field starts blank.
  <form on.submit={await Server.seats.ask(form)}>
    <label>
      "Partner"
      <combobox.SearchableSelect
        name="partner_id"
        options={@options}
        placeholder="Type its name"
        required
        on.search={@search = value}
      />
    </label>
    <button class="primary">"Ask to join"</button>
  </form>
}

view ProposeForm() {
  var draft = Draft<PartnerDetails>.blank()

  <form edits={edit @draft} key={1} on.submit={await Server.seats.propose(form)}>
    <PartnerFields details={edit @draft}/>
    <button class="primary">"Ask to add it"</button>
  </form>
}
