// The first screen lists the campaigns, and whoever is waiting to be let in.
import icons { Icon }
import ../../share/label { campaign_name }
import ../../src/account
import ../../src/home { Summary, ToDo }
import ../../src/seats
import ./applicants { Applicants }
import ./campaign_forms { NewCampaignDialog }
import ./cover { Cover }
import ./join_partner { JoinPartner }
import ./layout { Shell }
import ./stage { StageBadge }

view HomeScreen() at "/" in Shell {
  live me = await Server.account.me()
  live listed = await Server.home.summaries()
  live waiting = await Server.seats.applicants()

  if @me.is_newcomer {
    <hgroup>
      <h1>"Welcome, {@me.name}"</h1>
      <p>"Tell us whom you speak for, and you'll see the campaigns once you've been let in."</p>
    </hgroup>
    <JoinPartner/>
  } else {
    <Campaigns listed={@listed} may_start={@me.is_coordinator}/>
    <Applicants waiting={@waiting}/>
  }
}

view Campaigns(listed: List<Summary>, may_start: Bool) {
  var is_starting = false

  <header>
    <hgroup>
      <h1>"Campaigns"</h1>
      <p>"One book at a time, lent to the whole city."</p>
    </hgroup>
    if may_start {
      <button class="primary" on.click={@is_starting = true}>
        <Icon name={icons.plus}/>
        "Start a campaign"
      </button>
    }
  </header>
  if listed.is_empty() {
    <p class="empty">
      "There's no campaign yet. It will be here once a coordinator has chosen a book."
    </p>
  }
  <ul class="campaigns">
    for item in listed key item.campaign.id { <CampaignCard listed={item}/> }
  </ul>
  if @is_starting { <NewCampaignDialog on.close={@is_starting = false}/> }
}

view CampaignCard(listed: Summary) {
  live campaign = listed.campaign

  <li class="card campaign">
    <Cover book={@campaign.details}/>
    <div>
      <StageBadge stage={@campaign.stage} is_settled={listed.is_settled}/>
      <h2><a href="/campaigns/{@campaign.id}">{@campaign.details.title}</a></h2>
      <p class="muted">"by {@campaign.details.author}"</p>
      <p>
        if listed.lenders == 0 {
          "No copies lent yet"
        } else {
          "{listed.copies_lent.with_noun("copy", "copies")} from {listed.lenders.with_noun("partner", "partners")}"
        }
      </p>
      for i, to_do in listed.to_do key i {
        <p class="next">{prompt(to_do)} <Icon name={icons.arrow_right}/></p>
      }
    </div>
  </li>
}

fn prompt(to_do: ToDo) -> Text {
  match to_do {
    :record_loan => "Record your loan"
    :report_count => "Report your count"
    :close_count => "Close the count"
    :handovers(count) => "{count.with_noun("handover is", "handovers are")} waiting for you"
    :check_correction(:partner(_)) => "Check your correction"
    :check_correction(:campaign) => "Check {campaign_name}'s correction"
    :settle_again => "Settle again, to take in what's been reported"
  }
}
