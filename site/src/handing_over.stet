// A campaign's first tab once its count is closed: who hands how many copies to whom.
import fields
import extra/data_table
import ../../share/label { name_of }
import ../../src/corrections { Reporter }
import ../../src/handovers { ListedHandover }
import ./correction_cards { CorrectionCard, LateCountCard }
import ./handover_card { HandoverCard, HandoverStatus }
import ./partner_link { PartyLink }

pub view HandingOver(
  listed: List<ListedHandover>,
  round: Int,
  is_settled: Bool,
  has_partner: Bool,
  reporters: List<Reporter>,
) {
  live own = listed.filter(it => it.is_giver or it.is_receiver or it.needs_colleague)
  live set_aside = reporters.first_where(it => it.is_set_aside)
  live correcting = reporters.filter(it => not it.is_set_aside)

  if @set_aside is some(lender) { <LateCountCard reporter={lender}/> }
  if round > 1 {
    <hgroup class="round">
      <h2>"Round {round}"</h2>
      <p>
        "The campaign has been settled again. Whatever hadn't been confirmed by then is withdrawn."
      </p>
    </hgroup>
  }
  <Progress listed={listed} is_settled={is_settled}/>
  if not listed.is_empty() and ((has_partner and @set_aside is none) or not @own.is_empty()) {
    <h2>"Your handovers"</h2>
    if @own.is_empty() {
      <p class="empty">"You have nothing to hand over or receive."</p>
    }
    <ul class="tasks handovers">
      for item in @own key item.handover.number {
        <HandoverCard listed={item} may_correct={not reporters.is_empty()}/>
      }
    </ul>
  }
  if not @correcting.is_empty() {
    <h2>"Corrections"</h2>
    <div class="tasks corrections">
      for reporter in @correcting key (reporter.partner?.id else "") {
        <CorrectionCard reporter={reporter}/>
      }
    </div>
  }
  if not listed.is_empty() {
    <h2>"All handovers"</h2>
    <HandoversTable listed={listed}/>
  }
}

view Progress(listed: List<ListedHandover>, is_settled: Bool) {
  live complete = listed.count(it => it.is_complete)
  live awaited = listed.sum(it => it.handover.copies - it.handover.received)

  if is_settled and listed.is_empty() {
    <p class="alert success">"No copies need to change hands, so this campaign is settled."</p>
  } else if is_settled {
    <p class="alert success">
      "Every handover has been received, so this campaign is settled. Thank you for lending!"
    </p>
  } else {
    <div class="progress">
      <p>
        <b>"{@complete} of {listed.size.with_noun("handover", "handovers")} complete"</b>
        ", with {@awaited.with_noun("copy", "copies")} still to be received"
      </p>
      <progress
        aria-label="Handovers that are complete"
        value={@complete}
        max={listed.size}
      ></progress>
    </div>
  }
}

data Row {
  position: Int,
  giver: Text,
  receiver: Text,
  edition: Text,
  copies: Int,
  is_complete: Bool,
}

Row is fields.Fields

view HandoversTable(listed: List<ListedHandover>) {
  live rows = List.filled_by(listed.size, position => {
    it = listed[position]
    Row {
      position,
      giver: name_of(it.handover.giver),
      receiver: name_of(it.handover.receiver),
      edition: it.handover.edition.label,
      copies: it.handover.copies,
      is_complete: it.is_complete,
    }
  })

  live columns = [
    data_table.column("giver", "From", cell_class: "wrap"),
    data_table.column("receiver", "To", cell_class: "wrap"),
    data_table.column("edition", "Edition"),
    data_table.column("copies", "Copies"),
    data_table.column("is_complete", "Status"),
  ]
  live table = data_table.table(@rows, row => "{row.position}", @columns, default_sort: "giver")

  <data_table.Table table={@table} label="All handovers">
    view cell(row, field) {
      item = listed.get(row.position) else return
      match field {
        "giver" => <PartyLink partner={item.handover.giver}/>
        "receiver" => <PartyLink partner={item.handover.receiver}/>
        "edition" => <span class="edition {item.handover.edition.name}">{row.edition}</span>
        "copies" => <b>{row.copies.with_commas()}</b>
        else => <HandoverStatus listed={item}/>
      }
    }
  </data_table.Table>
  if @table.page_count > 1 { <data_table.Footer table={@table}/> }
}
