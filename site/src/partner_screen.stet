// One partner's details and people.
import avatar { Avatar }
import calls
import router
import widgets/dialog
import ../../src/partners { Colleague, Partner }
import ../../src/seats
import ./layout { Shell }
import ./partner_forms { EditPartnerDialog, InviteDialog }

view PartnerScreen(id: Text) at "/partners/{id}" in Shell {
  live shown = await Server.partners.one(id)
  live details = @shown.partner.details
  live decision = calls.deciding_on(@shown.partner)
  var is_editing = false
  var is_inviting = false

  fn remove() {
    if await dialog.confirm("Remove {@details.name}?", accept: "Remove", is_destructive: true) {
      await Server.partners.remove(@decision.seen)
      router.replace("/partners")
    }
  }

  <title>{@details.name}</title>
  <header>
    <hgroup>
      <h1>{@details.name}</h1>
      <p>{@details.kind.label}</p>
    </hgroup>
    if @shown.is_coordinator {
      <button class="ghost" on.click={await remove()}>"Remove partner"</button>
    }
    if @shown.may_edit {
      <button on.click={@is_editing = true}>"Edit details"</button>
    }
  </header>
  <dl class="card facts">
    <Fact label="Where and when to bring copies" text={@details.address}/>
    <Fact label="Contact" text={@details.contact}/>
  </dl>
  <section>
    <header>
      <h2>"Who speaks for it"</h2>
      if @shown.is_coordinator {
        <button on.click={@is_inviting = true}>"Invite someone"</button>
      }
    </header>
    if @shown.people.is_empty() {
      <p class="empty">"Nobody yet. They can be invited, or create an account and ask to join."</p>
    }
    <ul class="list">
      for person in @shown.people { <ColleagueRow person={person} partner={@shown.partner}/> }
    </ul>
  </section>
  if @is_inviting {
    <InviteDialog partner={@shown.partner} on.close={@is_inviting = false}/>
  }
  if @is_editing {
    <EditPartnerDialog partner={@shown.partner} on.close={@is_editing = false}/>
  }
}

view ColleagueRow(person: Colleague, partner: Partner) {
  fn unseat() {
    is_sure = await dialog.confirm(
      if person.is_me { "Leave {partner.details.name}?" } else { "Remove {person.name}?" },
      detail: "What has been recorded for {partner.details.name} stays.",
      accept: if person.is_me { "Leave" } else { "Remove" },
      is_destructive: true,
    )
    if not is_sure { return }
    is_leaving = person.is_me
    await Server.seats.remove(partner.id, person.id)
    if is_leaving { router.push("/") }
  }

  <li>
    <Avatar name={person.name}/>
    <div class="name">{person.name}</div>
    if person.is_me {
      <button class="ghost" on.click={await unseat()}>"Leave this partner"</button>
    } else if person.may_remove {
      <button class="ghost" aria-label="Remove {person.name}" on.click={await unseat()}>
        "Remove"
      </button>
    }
  </li>
}

view Fact(label: Str, text: Str) {
  <div>
    <dt class="muted">{label}</dt>
    <dd>
      if text.is_blank() { "Not given" } else { "{text}" }
    </dd>
  </div>
}
