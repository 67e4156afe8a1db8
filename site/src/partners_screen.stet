// The directory of partners.
import fields
import icons { Icon }
import extra/data_table
import ../../share/label { Label }
import ../../share/partner_kind { PartnerKind }
import ../../src/account
import ../../src/partners { Partner }
import ./layout { Shell }
import ./partner_forms { NewPartnerDialog }
import ./partner_link { PartnerLink }

view PartnersScreen() at "/partners" in Shell {
  live me = await Server.account.me()
  live everyone = await Server.partners.list()
  var is_adding = false

  <title>"Partners"</title>
  <header>
    <hgroup>
      <h1>"Partners"</h1>
      <p>"The libraries, schools and shops that lend."</p>
    </hgroup>
    if @me.is_coordinator {
      <button class="primary" on.click={@is_adding = true}>
        <Icon name={icons.plus}/>
        "Add a partner"
      </button>
    }
  </header>
  <Directory everyone={@everyone}/>
  if @is_adding { <NewPartnerDialog on.close={@is_adding = false}/> }
}

data Row { id: Text, name: Text, kind: PartnerKind, address: Text, contact: Text }

Row is fields.Fields

view Directory(everyone: List<Partner>) {
  live rows = everyone.map(partner => Row {
    id: partner.id,
    name: partner.details.name,
    kind: partner.details.kind,
    address: partner.details.address,
    contact: partner.details.contact,
  })

  live columns = [
    data_table.column("name", "Partner", cell_class: "wrap"),
    data_table.column("kind", "Kind"),
    data_table.column("address", "Where to bring copies", sortable: false, cell_class: "wrap"),
    data_table.column("contact", "Contact", sortable: false, cell_class: "wrap"),
  ]
  live table = data_table.table(@rows, row => row.id, @columns, default_sort: "name")

  <div class="stack">
    <data_table.Search table={@table}/>
    <data_table.Table table={@table} label="Partners" empty="There are no partners yet.">
      view cell(row, field) {
        match field {
          "name" => <PartnerLink partner={Label { id: row.id, name: row.name, kind: row.kind }}/>
          "kind" => "{row.kind.label}"
          else => "{@table.cell_text(row, field)}"
        }
      }
    </data_table.Table>
    if @table.page_count > 1 { <data_table.Footer table={@table}/> }
  </div>
}
