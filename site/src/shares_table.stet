// Each partner's part in one edition's settlement.
import fields
import locale
import extra/data_table
import ../../share/label { Label, campaign_heading }
import ../../src/statements { EditionStatement }
import ./partner_link { PartyLink }

// `surplus` is how many more copies the partner holds than it gets back. A lender that's set aside
// has only its loan. `partner` is none for the campaign.
pub data Row {
  partner: Label?,
  name: Text,
  is_own: Bool,
  lent: Int,
  exact_loss: F64? = none,
  loss: Int? = none,
  due: Int? = none,
  counted: Int? = none,
  corrected: Int? = none,
  held: Int? = none,
  surplus: Int? = none,
}

Row is fields.Fields

pub fn rows_of(statement: EditionStatement) -> List<Row> {
  all_lent = statement.lines.filter(line => line.loss is not none).sum(line => line.lent)
  missing = statement.lines.filter_map(line => line.loss).sum()
  var rows = statement.lines.map(line => {
    listed = Row {
      partner: line.partner,
      name: line.partner.name,
      is_own: line.is_own,
      lent: line.lent,
    }

    loss = line.loss else return listed
    Row {
      ..listed,
      exact_loss: if missing == 0 { 0.0 } else { F64(missing) * F64(line.lent) / F64(all_lent) },
      loss,
      due: line.lent - loss,
      counted: line.reported.counted,
      corrected: line.reported.corrected,
      held: line.held,
      surplus: (line.held else 0) - (line.lent - loss),
    }
  })

  if statement.campaign is some(own) {
    extras = max(all_held(statement) - all_lent, 0)
    rows.push(Row {
      partner: none,
      name: campaign_heading,
      is_own: false,
      lent: 0,
      exact_loss: 0.0,
      loss: 0,
      due: extras,
      corrected: own.corrected,
      held: own.held,
      surplus: own.held - extras,
    })
  }

  rows
}

pub fn all_held(statement: EditionStatement) -> Int {
  statement.lines.sum(line => line.held else 0) + (statement.campaign?.held else 0)
}

// In the first round, what a partner holds is just what it counted.
pub view SharesTable(statement: EditionStatement, is_first_round: Bool) {
  live rows = rows_of(statement)
  live has_losses = statement.lines.any(line => line.loss is some(loss) and loss > 0)
  live columns = [
    data_table.column("name", "Partner", cell_class: "wrap"),
    data_table.column("lent", "Lent"),
    data_table.column("exact_loss", "Exact share of loss", hidden: not @has_losses),
    data_table.column("loss", "Goes without", hidden: not @has_losses),
    data_table.column("due", "Gets back"),
    data_table.column("counted", "Counted", hidden: is_first_round),
    data_table.column("corrected", "Corrections", hidden: is_first_round),
    data_table.column("held", if is_first_round { "Counted" } else { "Held" }),
    data_table.column("surplus", "To settle"),
  ]
  live table =
    data_table.table(@rows, row => row.partner?.id else "campaign", @columns, default_sort: "name")

  <data_table.Table table={@table} label="{statement.edition.label} shares">
    view cell(row, field) {
      match field {
        "name" => <span class.own={row.is_own}><PartyLink partner={row.partner}/></span>
        "lent" => "{row.lent.with_commas()}"
        "exact_loss" => <span class="muted">
          {row.exact_loss.map(exact => locale.number(exact, decimals: 2)) else "—"}
        </span>
        "loss" => "{row.loss?.with_commas() else "—"}"
        "due" => <b>{row.due?.with_commas() else "—"}</b>
        "counted" => "{row.counted?.with_commas() else "—"}"
        "corrected" => "{row.corrected.map(with_sign) else "—"}"
        "held" => "{row.held?.with_commas() else "Not reported"}"
        else => "{row.surplus.map(to_settle) else "Set aside"}"
      }
    }
  </data_table.Table>
  if @table.page_count > 1 { <data_table.Footer table={@table}/> }
}

fn with_sign(copies: Int) -> Text { "{if copies > 0 { "+" } else { "" }}{copies.with_commas()}" }

fn to_settle(surplus: Int) -> Text {
  if surplus > 0 {
    "Gives {surplus.with_commas()}"
  } else if surplus < 0 {
    "Receives {(-surplus).with_commas()}"
  } else {
    "Nothing"
  }
}
