// What each partner has reported.
import fields
import extra/data_table
import ../../src/figures { Figures }
import ../../src/partners { Label }
import ./partner_link { PartnerLink }

data Row { partner: Label, regular_lent: Int, large_lent: Int }

Row is fields.Fields

pub view FiguresTable(partners: List<Figures>) {
  live rows = partners.map(figures => Row {
    partner: figures.partner,
    regular_lent: figures.lent.regular,
    large_lent: figures.lent.large_print,
  })

  live columns = [
    data_table.column("partner.name", "Partner", cell_class: "wrap"),
    data_table.column("regular_lent", "Regular lent"),
    data_table.column("large_lent", "Large print lent"),
  ]
  live table =
    data_table.table(@rows, row => row.partner.id, @columns, default_sort: "partner.name")

  <data_table.Table
    table={@table}
    label="What each partner has reported"
    empty="Nobody has lent any copies yet."
  >
    view cell(row, field) {
      match field {
        "partner.name" => <PartnerLink partner={row.partner}/>
        "regular_lent" => "{row.regular_lent.with_commas()}"
        else => "{row.large_lent.with_commas()}"
      }
    }
  </data_table.Table>
  if @table.page_count > 1 { <data_table.Footer table={@table}/> }
}
