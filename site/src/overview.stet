// A campaign's first tab: what the user has to do, and what everyone has reported.
import ../../share/copies { Edition }
import ../../src/campaigns { Shown }
import ../../src/figures { Tally }
import ./figures_table { FiguresTable }
import ./own_figures { LoanCard }

pub view Overview(campaign: Shown, tally: Tally) {
  <div class="tasks">
    if tally.own is some(own) { <LoanCard campaign_id={campaign.id} own={own}/> }
  </div>
  <dl class="stats">
    for edition in Edition.all {
      <div>
        <dt><span class="edition {edition.name}">"{edition.label} lent"</span></dt>
        <dd>{tally.partners.sum(row => row.lent.in_edition(edition)).with_commas()}</dd>
      </div>
    }
    <div><dt>"Partners taking part"</dt><dd>{tally.partners.size}</dd></div>
  </dl>
  <FiguresTable partners={tally.partners}/>
}
