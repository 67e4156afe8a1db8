// What each partner has reported.
import fields
import extra/data_table { Column }
import ../../share/label { Label }
import ../../src/figures { Figures }
import ./partner_link { PartnerLink }

data Row {
  partner: Label,
  regular_lent: Int,
  large_lent: Int,
  regular_held: Int?,
  large_held: Int?,
  has_counted: Bool,
}

Row is fields.Fields

fn Row.new(figures: Figures) -> Row {
  Row {
    partner: figures.partner,
    regular_lent: figures.lent.regular,
    large_lent: figures.lent.large_print,
    regular_held: figures.held?.regular,
    large_held: figures.held?.large_print,
    has_counted: figures.has_counted,
  }
}

// A coordinator sees the counts as they come in, and others see only who has reported.
fn columns_for(is_counting: Bool, is_coordinator: Bool) -> List<Column> {
  shows_held = is_counting and is_coordinator
  [
    data_table.column("partner.name", "Partner", cell_class: "wrap"),
    data_table.column("regular_lent", "Regular lent"),
    data_table.column("regular_held", "Regular held", hidden: not shows_held),
    data_table.column("large_lent", "Large print lent"),
    data_table.column("large_held", "Large print held", hidden: not shows_held),
    data_table.column("has_counted", "Count", hidden: shows_held or not is_counting),
  ]
}

pub view FiguresTable(partners: List<Figures>, is_counting: Bool, is_coordinator: Bool) {
  live rows = partners.map(figures => Row(figures))
  live columns = columns_for(is_counting, is_coordinator)
  live table =
    data_table.table(@rows, row => row.partner.id, @columns, default_sort: "partner.name")

  <data_table.Table
    table={@table}
    label="What each partner has reported"
    empty="Nobody has lent any copies yet."
  >
    view cell(row, field) {
      match field {
        "partner.name" => <PartnerLink partner={row.partner}/>
        "regular_lent" => "{figure(row.regular_lent)}"
        "regular_held" => "{figure(row.regular_held)}"
        "large_lent" => "{figure(row.large_lent)}"
        "large_held" => "{figure(row.large_held)}"
        _ if row.has_counted => <span class="status success">"Reported"</span>
        else => <span class="status warning">"Not reported"</span>
      }
    }
  </data_table.Table>
  if @table.page_count > 1 { <data_table.Footer table={@table}/> }
}

fn figure(copies: Int?) -> Text { copies?.with_commas() else "Not yet" }
