// A campaign's first tab once its count is closed: who hands how many copies to whom.
import fields
import extra/data_table
import ../../src/handovers { ListedHandover }
import ./handover_card { HandoverCard, HandoverStatus, is_complete, receiver_name }
import ./partner_link { PartnerLink }

pub view HandingOver(listed: List<ListedHandover>, has_partner: Bool) {
  live own = listed.filter(it => it.is_giver or it.is_receiver)

  <Progress listed={listed}/>
  if not listed.is_empty() {
    if has_partner or not @own.is_empty() {
      <h2>"Your handovers"</h2>
      if @own.is_empty() {
        <p class="empty">"You have nothing to hand over or receive."</p>
      }
      <ul class="tasks handovers">
        for item in @own key item.handover.number { <HandoverCard listed={item}/> }
      </ul>
    }
    <h2>"All handovers"</h2>
    <HandoversTable listed={listed}/>
  }
}

view Progress(listed: List<ListedHandover>) {
  live complete = listed.count(it => is_complete(it.handover))
  live awaited = listed.sum(it => it.handover.copies - it.handover.received)

  if listed.is_empty() {
    <p class="alert success">"No copies need to change hands, so this campaign is settled."</p>
  } else if @awaited == 0 {
    <p class="alert success">
      "Every handover has been received, so this campaign is settled. Thank you for lending!"
    </p>
  } else {
    <div class="progress">
      <p>
        <b>"{@complete} of {listed.size.with_noun("handover", "handovers")} complete"</b>
        ", with {@awaited.with_noun("copy", "copies")} still to be received"
      </p>
      <progress
        aria-label="Handovers that are complete"
        value={@complete}
        max={listed.size}
      ></progress>
    </div>
  }
}

data Row {
  position: Int,
  giver: Text,
  receiver: Text,
  edition: Text,
  copies: Int,
  is_complete: Bool,
}

Row is fields.Fields

view HandoversTable(listed: List<ListedHandover>) {
  live rows = listed.map(it => Row {
    position: it.handover.number,
    giver: it.handover.giver.name,
    receiver: receiver_name(it.handover),
    edition: it.handover.edition.label,
    copies: it.handover.copies,
    is_complete: is_complete(it.handover),
  })

  live columns = [
    data_table.column("giver", "From", cell_class: "wrap"),
    data_table.column("receiver", "To", cell_class: "wrap"),
    data_table.column("edition", "Edition"),
    data_table.column("copies", "Copies"),
    data_table.column("is_complete", "Status"),
  ]
  live table = data_table.table(@rows, row => "{row.position}", @columns, default_sort: "giver")

  <data_table.Table table={@table} label="All handovers">
    view cell(row, field) {
      item = listed.get(row.position) else return
      match field {
        "giver" => <PartnerLink partner={item.handover.giver}/>
        "receiver" => if item.handover.receiver is some(partner) {
          <PartnerLink partner={partner}/>
        } else {
          "The campaign"
        }
        "edition" => <span class="edition {item.handover.edition.name}">{row.edition}</span>
        "copies" => <b>{row.copies.with_commas()}</b>
        else => <HandoverStatus handover={item.handover} is_sent={item.is_sent}/>
      }
    }
  </data_table.Table>
  if @table.page_count > 1 { <data_table.Footer table={@table}/> }
}
