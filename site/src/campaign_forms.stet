// The dialogs in which a coordinator describes a campaign.
import editing { Draft }
import router
import widgets/dialog
import ../../src/campaigns { CampaignDetails, Shown }
import ./layout { Field }

pub view NewCampaignDialog(on.close) {
  var draft = Draft<CampaignDetails>.blank()

  <dialog.Dialog aria-label="New campaign" on.close={on.close()}>
    <h2>"Which book is the city reading?"</h2>
    <form
      edits={edit @draft}
      key={1}
      on.submit={
        id = await Server.campaigns.start(form)
        router.push("/campaigns/{id}")
      }
    >
      <CampaignFields details={edit @draft}/>
      <footer>
        <button type="button" on.click={on.close()}>"Cancel"</button>
        <button class="primary">"Open for lending"</button>
      </footer>
    </form>
  </dialog.Dialog>
}

pub view EditCampaignDialog(campaign: Shown, on.close) {
  var draft = Draft.of(campaign.details)

  <dialog.Dialog aria-label="Campaign's details" on.close={on.close()}>
    <h2>"Campaign's details"</h2>
    <form
      edits={edit @draft}
      key={campaign.id}
      on.submit={
        await Server.campaigns.update(campaign.id, form)
        on.close()
      }
    >
      <CampaignFields details={edit @draft}/>
      <footer>
        <button type="button" on.click={on.close()}>"Cancel"</button>
        <button class="primary">"Save"</button>
      </footer>
    </form>
  </dialog.Dialog>
}

view CampaignFields(edit details: Draft<CampaignDetails>) {
  <Field label="Title" value={edit @details.title} required autofocus/>
  <Field label="Author" value={edit @details.author} required/>
  <div>
    <label>
      "Where should extra copies be brought?"
      <textarea value={edit @details.drop_off}></textarea>
    </label>
  </div>
}
