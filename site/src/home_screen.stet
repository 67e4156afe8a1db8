// The first screen lists the campaigns.
import icons { Icon }
import ../../src/account
import ../../src/campaigns { ListedCampaign }
import ./campaign_forms { NewCampaignDialog }
import ./cover { Cover }
import ./layout { Shell }

view HomeScreen() at "/" in Shell {
  live me = await Server.account.me()
  live listed = await Server.campaigns.list()
  var is_starting = false

  <header>
    <hgroup>
      <h1>"Campaigns"</h1>
      <p>"One book at a time, lent to the whole city."</p>
    </hgroup>
    if @me.is_coordinator {
      <button class="primary" on.click={@is_starting = true}>
        <Icon name={icons.plus}/>
        "Start a campaign"
      </button>
    }
  </header>
  if @listed.is_empty() {
    <p class="empty">
      "There's no campaign yet. It will be here once a coordinator has chosen a book."
    </p>
  }
  <ul class="campaigns">
    for campaign in @listed { <CampaignCard campaign={campaign}/> }
  </ul>
  if @is_starting { <NewCampaignDialog on.close={@is_starting = false}/> }
}

view CampaignCard(campaign: ListedCampaign) {
  <li class="card campaign">
    <Cover book={campaign.details}/>
    <div>
      <h2>{campaign.details.title}</h2>
      <p class="muted">"by {campaign.details.author}"</p>
    </div>
  </li>
}
