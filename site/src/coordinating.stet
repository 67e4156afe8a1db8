// What a coordinator does to a campaign.
import calls
import icons { Icon }
import router
import widgets/dialog
import widgets/menus
import ../../src/campaigns { Shown }
import ./campaign_forms { EditCampaignDialog }

pub view CampaignMenu(campaign: Shown) {
  live decision = calls.deciding_on(campaign)
  var is_editing = false

  action delete() {
    skip if running

    question = "Delete the campaign for {campaign.details.title}?"
    if await dialog.confirm(question, accept: "Delete", is_destructive: true) {
      await Server.campaigns.delete(@decision.seen)
      router.replace("/")
    }
  }

  <menus.Menu aria-label="Campaign options" class="ghost icon end">
    view label() { <Icon name={icons.ellipsis}/> }
    <menus.MenuItem on.click={@is_editing = true}>"Edit details"</menus.MenuItem>
    if campaign.stage is :lending {
      <menus.MenuItem on.click={delete()}>"Delete campaign"</menus.MenuItem>
    }
  </menus.Menu>
  if @is_editing {
    <EditCampaignDialog campaign={campaign} on.close={@is_editing = false}/>
  }
}
