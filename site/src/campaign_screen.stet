// One campaign, from lending to the last handover.
import ../../src/account
import ../../src/campaigns
import ../../src/figures
import ./coordinating { CampaignMenu }
import ./cover { Cover }
import ./layout { Shell }
import ./overview { Overview }
import ./stage { StageSteps }

view CampaignScreen(id: Text) at "/campaigns/{id}" in Shell {
  live me = await Server.account.me()
  live campaign = await Server.campaigns.one(id)
  live tally = await Server.figures.tally(id)

  <title>{@campaign.details.title}</title>
  <div class="campaign-head">
    <Cover book={@campaign.details}/>
    <div class="stack">
      <hgroup>
        <h1>{@campaign.details.title}</h1>
        <p>"by {@campaign.details.author}"</p>
      </hgroup>
      <StageSteps stage={@campaign.stage}/>
    </div>
    if @me.is_coordinator { <CampaignMenu campaign={@campaign}/> }
  </div>
  <Overview campaign={@campaign} tally={@tally} is_coordinator={@me.is_coordinator}/>
}
