// A campaign's first tab until its count is closed: what the user has to do, and what everyone has
// reported.
import locale
import ../../share/copies { Edition }
import ../../src/campaigns { Shown }
import ../../src/figures { Figures, Tally }
import ./count_controls { CountProgressCard, OpenCountCard }
import ./figures_table { FiguresTable }
import ./own_figures { CountCard, LoanCard }

pub view Overview(campaign: Shown, tally: Tally, is_coordinator: Bool) {
  if campaign.stage is :counting(deadline) {
    <p class="alert" class.warning={tally.is_overdue}>
      if tally.is_overdue {
        "Counts were due by {locale.date_time(deadline)}. The count may now be closed without those that are missing."
      } else {
        "Counts are due by {locale.date_time(deadline)}. Partners see each other's once the count is closed."
      }
    </p>
  }
  <div class="overview">
    <div class="tasks">
      match campaign.stage {
        :lending => {
          if tally.own is some(own) { <LoanCard campaign_id={campaign.id} own={own}/> }
          if is_coordinator { <OpenCountCard campaign={campaign}/> }
        }
        :counting(_) => {
          if tally.own is some(own) { <CountCard campaign_id={campaign.id} own={own}/> }
          if is_coordinator { <CountProgressCard campaign={campaign} tally={tally}/> }
        }
        :closed => {}
      }
    </div>
    <div class="stack">
      <Totals partners={tally.partners}/>
      <FiguresTable
        partners={tally.partners}
        is_counting={campaign.stage is :counting(_)}
        is_coordinator={is_coordinator}
      />
    </div>
  </div>
}

view Totals(partners: List<Figures>) {
  <dl class="stats">
    for edition in Edition.all {
      <div>
        <dt><span class="edition {edition.name}">"{edition.label} lent"</span></dt>
        <dd>{partners.sum(row => row.lent.in_edition(edition)).with_commas()}</dd>
      </div>
    }
    <div><dt>"Partners taking part"</dt><dd>{partners.size}</dd></div>
  </dl>
}
