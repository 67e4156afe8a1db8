// One partner's details.
import calls
import router
import widgets/dialog
import ../../src/partners
import ./layout { Shell }
import ./partner_forms { EditPartnerDialog }

view PartnerScreen(id: Text) at "/partners/{id}" in Shell {
  live shown = await Server.partners.one(id)
  live details = @shown.partner.details
  live decision = calls.deciding_on(@shown.partner)
  var is_editing = false

  fn remove() {
    if await dialog.confirm("Remove {@details.name}?", accept: "Remove", is_destructive: true) {
      await Server.partners.remove(@decision.seen)
      router.replace("/partners")
    }
  }

  <title>{@details.name}</title>
  <header>
    <hgroup>
      <h1>{@details.name}</h1>
      <p>{@details.kind.label}</p>
    </hgroup>
    if @shown.may_remove {
      <button class="ghost" on.click={await remove()}>"Remove partner"</button>
    }
    if @shown.may_edit {
      <button on.click={@is_editing = true}>"Edit details"</button>
    }
  </header>
  <dl class="card facts">
    <Fact label="Where and when to bring copies" text={@details.address}/>
    <Fact label="Contact" text={@details.contact}/>
  </dl>
  if @is_editing {
    <EditPartnerDialog partner={@shown.partner} on.close={@is_editing = false}/>
  }
}

view Fact(label: Str, text: Str) {
  <div>
    <dt class="muted">{label}</dt>
    <dd>
      if text.is_blank() { "Not given" } else { "{text}" }
    </dd>
  </div>
}
