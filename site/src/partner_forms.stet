// The forms that describe a partner, and invite its people.
import editing { Draft }
import widgets/dialog
import widgets/toasts
import ../../share/partner_kind { PartnerKind }
import ../../src/partners { Partner, PartnerDetails }
import ../../src/people
import ./layout { Field }

pub view NewPartnerDialog(on.close) {
  var draft = Draft<PartnerDetails>.blank()

  <dialog.Dialog aria-label="New partner" on.close={on.close()}>
    <h2>"New partner"</h2>
    <form
      edits={edit @draft}
      key={1}
      on.submit={
        _ = await Server.partners.add(form)
        toasts.show("The partner has been added.", kind: :success)
        on.close()
      }
    >
      <PartnerFields details={edit @draft}/>
      <footer>
        <button type="button" on.click={on.close()}>"Cancel"</button>
        <button class="primary">"Add"</button>
      </footer>
    </form>
  </dialog.Dialog>
}

pub view EditPartnerDialog(partner: Partner, on.close) {
  var draft = Draft.of(partner.details)

  <dialog.Dialog aria-label="Partner's details" on.close={on.close()}>
    <h2>"Partner's details"</h2>
    <form
      edits={edit @draft}
      key={partner.id}
      on.submit={
        await Server.partners.update(partner.id, form)
        on.close()
      }
    >
      <PartnerFields details={edit @draft}/>
      <footer>
        <button type="button" on.click={on.close()}>"Cancel"</button>
        <button class="primary">"Save"</button>
      </footer>
    </form>
  </dialog.Dialog>
}

pub view PartnerFields(edit details: Draft<PartnerDetails>) {
  <Field label="Name" value={edit @details.name} required autofocus/>
  <label>
    "Kind"
    <select value={edit @details.kind}>
      for kind in PartnerKind.all { <option value={kind.name}>{kind.label}</option> }
    </select>
  </label>
  <div>
    <label>
      "Where and when to bring copies"
      <textarea value={edit @details.address}></textarea>
    </label>
  </div>
  <Field label="Phone or email for other partners" value={edit @details.contact}/>
}

pub view InviteDialog(partner: Partner, on.close) {
  <dialog.Dialog aria-label="Invitation" on.close={on.close()}>
    <h2>"Invite someone to {partner.details.name}"</h2>
    <form
      on.submit={
        await Server.people.invite_to_partner(partner.id, form)
        toasts.show("They'll get an email, with a link to choose a password.", kind: :success)
        on.close()
      }
    >
      <Field label="Their name" name="name" required autofocus autocomplete="off"/>
      <Field label="Their email" name="email" type="email" required autocomplete="off"/>
      <footer>
        <button type="button" on.click={on.close()}>"Cancel"</button>
        <button class="primary">"Invite"</button>
      </footer>
    </form>
  </dialog.Dialog>
}
