// The handovers of a round that has ended, or is about to end or begin.
import fields
import extra/data_table
import ../../share/label { name_of }
import ../../src/handovers { Record }
import ./partner_link { PartyLink }

data Row {
  position: Int,
  giver: Text,
  receiver: Text,
  edition: Text,
  planned: Int,
  confirmed: Int,
  withdrawn: Int,
  is_complete: Bool,
}

Row is fields.Fields

pub view RecordsTable(records: List<Record>, label: Str, has_ended: Bool) {
  live rows = List.filled_by(records.size, position => {
    it = records[position]
    Row {
      position,
      giver: name_of(it.handover.giver),
      receiver: name_of(it.handover.receiver),
      edition: it.handover.edition.label,
      planned: it.handover.copies,
      confirmed: it.handover.received,
      withdrawn: it.withdrawn,
      is_complete: it.is_complete,
    }
  })

  live columns = [
    data_table.column("giver", "From", cell_class: "wrap"),
    data_table.column("receiver", "To", cell_class: "wrap"),
    data_table.column("edition", "Edition"),
    data_table.column("planned", "Planned"),
    data_table.column("confirmed", "Confirmed", hidden: not has_ended),
    data_table.column("withdrawn", "Withdrawn", hidden: not has_ended),
    data_table.column("is_complete", "Status", hidden: not has_ended),
  ]
  live table = data_table.table(@rows, row => "{row.position}", @columns, default_sort: "giver")

  <data_table.Table table={@table} label={label} empty="There are none.">
    view cell(row, field) {
      handover = records.get(row.position)?.handover else return
      match field {
        "giver" => <PartyLink partner={handover.giver}/>
        "receiver" => <PartyLink partner={handover.receiver}/>
        "edition" => <span class="edition {handover.edition.name}">{row.edition}</span>
        "planned" => <b>{row.planned.with_commas()}</b>
        "confirmed" => "{row.confirmed.with_commas()}"
        "withdrawn" => "{row.withdrawn.with_commas()}"
        _ if row.is_complete => <span class="status success">"Received"</span>
        _ if row.confirmed > 0 => <span class="status">"Rest withdrawn"</span>
        else => <span class="status">"Withdrawn"</span>
      }
    }
  </data_table.Table>
  if @table.page_count > 1 { <data_table.Footer table={@table}/> }
}
