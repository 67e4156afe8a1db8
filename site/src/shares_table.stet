// Each partner's part in one edition's settlement.
import fields
import locale
import extra/data_table
import ../../src/partners { Label }
import ../../src/statements { EditionStatement }
import ./partner_link { PartnerLink }

// `surplus` is how many more copies the partner holds than it gets back. A lender that's set aside
// has only its loan.
data Row {
  partner: Label,
  is_own: Bool,
  lent: Int,
  exact_loss: F64? = none,
  loss: Int? = none,
  due: Int? = none,
  held: Int? = none,
  surplus: Int? = none,
}

Row is fields.Fields

fn rows_of(statement: EditionStatement) -> List<Row> {
  all_lent = statement.lines.filter(line => line.loss is not none).sum(line => line.lent)
  missing = statement.lines.filter_map(line => line.loss).sum()
  statement.lines.map(line => {
    listed = Row { partner: line.partner, is_own: line.is_own, lent: line.lent }
    loss = line.loss else return listed
    Row {
      ..listed,
      exact_loss: if missing == 0 { 0.0 } else { F64(missing) * F64(line.lent) / F64(all_lent) },
      loss,
      due: line.lent - loss,
      held: line.held,
      surplus: (line.held else 0) - (line.lent - loss),
    }
  })
}

pub view SharesTable(statement: EditionStatement) {
  live rows = rows_of(statement)
  live has_losses = statement.lines.any(line => line.loss is some(loss) and loss > 0)
  live columns = [
    data_table.column("partner.name", "Partner", cell_class: "wrap"),
    data_table.column("lent", "Lent"),
    data_table.column("exact_loss", "Exact share of loss", hidden: not @has_losses),
    data_table.column("loss", "Goes without", hidden: not @has_losses),
    data_table.column("due", "Gets back"),
    data_table.column("held", "Counted"),
    data_table.column("surplus", "To settle"),
  ]
  live table =
    data_table.table(@rows, row => row.partner.id, @columns, default_sort: "partner.name")

  <data_table.Table table={@table} label="{statement.edition.label} shares">
    view cell(row, field) {
      match field {
        "partner.name" => <span class.own={row.is_own}><PartnerLink partner={row.partner}/></span>
        "lent" => "{row.lent.with_commas()}"
        "exact_loss" => <span class="muted">
          {row.exact_loss.map(exact => locale.number(exact, decimals: 2)) else "—"}
        </span>
        "loss" => "{row.loss?.with_commas() else "—"}"
        "due" => <b>{row.due?.with_commas() else "—"}</b>
        "held" => "{row.held?.with_commas() else "Not reported"}"
        else => "{row.surplus.map(to_settle) else "Set aside"}"
      }
    }
  </data_table.Table>
  if @table.page_count > 1 { <data_table.Footer table={@table}/> }
}

fn to_settle(surplus: Int) -> Text {
  if surplus > 0 {
    "Gives {surplus.with_commas()}"
  } else if surplus < 0 {
    "Receives {(-surplus).with_commas()}"
  } else {
    "Nothing"
  }
}
