// One campaign, from lending to the last handover.
import widgets/tabs
import ../../src/account
import ../../src/campaigns
import ../../src/corrections
import ../../src/figures
import ../../src/handovers
import ../../src/rounds
import ../../src/statements
import ./coordinating { CampaignMenu }
import ./cover { Cover }
import ./earlier_rounds { EarlierRounds }
import ./handing_over { HandingOver }
import ./history_tab { HistoryTab }
import ./layout { Shell }
import ./next_round_tab { NextRoundTab, WaitingCard }
import ./overview { Overview }
import ./settlement_tab { SettlementTab }
import ./stage { StageSteps }

table Tab    | label: Str {
  overview   | "Overview"
  settlement | "Settlement"
  next_round | "Next round"
  earlier    | "Earlier rounds"
  history    | "History"
}

view CampaignScreen(id: Text, edit tab: Tab = :overview) at "/campaigns/{id}" in Shell {
  live me = await Server.account.me()
  live campaign = await Server.campaigns.one(id)
  live tally = await Server.figures.tally(id)
  live statement = await Server.statements.statement(id)
  live handovers = await Server.handovers.list(id)
  live reporters = await Server.corrections.reporters(id)
  live preview = await Server.rounds.preview(id, false)
  live round = @statement?.round else 1
  live offered = Tab.all.filter(it => match it {
    :settlement => @statement is not none
    :next_round => @preview is not none
    :earlier => @round > 1
    :overview | :history => true
  })

  // A tab can go while it's open, as when the count is reopened.
  live open_tab: Tab = if @offered.has(@tab) { @tab } else { :overview }

  <title>{@campaign.details.title}</title>
  <div class="campaign-head">
    <Cover book={@campaign.details}/>
    <div class="stack">
      <hgroup>
        <h1>{@campaign.details.title}</h1>
        <p>"by {@campaign.details.author}"</p>
      </hgroup>
      <StageSteps stage={@campaign.stage} is_settled={@handovers.is_settled}/>
    </div>
    if @me.is_coordinator {
      <CampaignMenu
        campaign={@campaign}
        has_begun={@round > 1 or @handovers.items.any(it => it.is_sent or it.handover.received > 0)}
      />
    }
  </div>
  <tabs.Tabs
    id="parts"
    aria-label="Parts of the campaign"
    items={@offered}
    selected={@open_tab}
    on.select={@tab = value}
  >
    view label(item) {
      if item is :overview and @campaign.stage is :closed { "Handovers" } else { "{item.label}" }
    }
  </tabs.Tabs>
  <tabs.Panel id="parts" class="stack campaign-tab">
    if @open_tab is :overview and @preview is some(shown) {
      <WaitingCard preview={shown} on.open={@tab = :next_round}/>
    }
    match @open_tab {
      :overview if @campaign.stage is :closed => <HandingOver
        listed={@handovers.items}
        round={@round}
        is_settled={@handovers.is_settled}
        has_partner={@me.partner is not none}
        reporters={@reporters}
      />
      :overview => <Overview
        campaign={@campaign}
        tally={@tally}
        is_coordinator={@me.is_coordinator}
      />
      :settlement => if @statement is some(shown) {
        <SettlementTab
          campaign_id={id}
          title={@campaign.details.title}
          statement={shown}
          is_preview={@campaign.stage is not :closed}
        />
      }
      :next_round => if @preview is some(shown) {
        <NextRoundTab key={shown.basis.since} usual={shown} on.start={@tab = :overview}/>
      }
      :earlier => <EarlierRounds campaign_id={id} latest={@round}/>
      :history => <HistoryTab campaign_id={id}/>
    }
  </tabs.Panel>
}
