// What a coordinator does to a campaign.
import calls
import icons { Icon }
import router
import widgets/dialog
import widgets/menus
import ../../src/campaigns { Shown }
import ../../src/stages
import ./campaign_forms { EditCampaignDialog }
import ./count_controls { DeadlineDialog }

// `has_begun` says that a handover has been sent or received, or that there's been a further round.
pub view CampaignMenu(campaign: Shown, has_begun: Bool) {
  live decision = calls.deciding_on(campaign)
  var is_editing = false
  var is_reopening = false

  action delete() {
    skip if running

    question = "Delete the campaign for {campaign.details.title}?"
    if await dialog.confirm(question, accept: "Delete", is_destructive: true) {
      await Server.campaigns.delete(@decision.seen)
      router.replace("/")
    }
  }

  <menus.Menu aria-label="Campaign options" class="ghost icon end">
    view label() { <Icon name={icons.ellipsis}/> }
    <menus.MenuItem on.click={@is_editing = true}>"Edit details"</menus.MenuItem>
    if campaign.stage is :lending {
      <menus.MenuItem on.click={delete()}>"Delete campaign"</menus.MenuItem>
    }
    if campaign.stage is :closed and not has_begun {
      <menus.MenuItem on.click={@is_reopening = true}>"Reopen the count"</menus.MenuItem>
    }
  </menus.Menu>
  if @is_reopening {
    <DeadlineDialog
      title="Reopen the count"
      accept="Reopen"
      on.choose={await Server.stages.reopen_count(@decision.seen, value)}
      on.close={@is_reopening = false}
    >
      <p>
        "The settlement and its handovers will be withdrawn, so that partners can correct their counts. Any corrections that are waiting will be discarded."
      </p>
    </DeadlineDialog>
  }
  if @is_editing {
    <EditCampaignDialog campaign={campaign} on.close={@is_editing = false}/>
  }
}
