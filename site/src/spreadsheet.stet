// The settlement and its handovers as files, for a partner's own stock records.
import csv
import ../../share/label { name_of }
import ../../src/handovers
import ../../src/statements { Statement }
import ./shares_table

pub fn download(title: Str, statement: Statement) {
  var sheet = csv.Writer.for_people(',', [:words, :words])
  var headings: List<Text> = ["Edition", "Partner", "Lent", "Goes without", "Gets back", "Counted"]
  is_first_round = statement.round == 1
  if not is_first_round {
    headings.extend(["Corrections", "Held in round {statement.round}"])
  }

  // With this column, each loan is still the sum of its parts.
  has_set_aside = not statement.set_aside.is_empty()
  if has_set_aside { headings.push("Set aside") }
  sheet.write_row(headings)
  for part in statement.editions {
    for row in shares_table.rows_of(part).sorted_by(row => (row.partner is none, row.name[..])) {
      sheet.write_cell(part.edition.label)
      sheet.write_cell(row.name)
      sheet.write_cell("{row.lent}")
      sheet.write_cell(cell(row.loss))
      sheet.write_cell(cell(row.due))
      if not is_first_round {
        sheet.write_cell(cell(row.counted))
        sheet.write_cell(cell(row.corrected))
      }

      sheet.write_cell(if row.held is some(held) { "{held}" } else { "Not reported" })
      if has_set_aside {
        sheet.write_cell(if row.loss is none { "{row.lent}" } else { "" })
      }

      sheet.end_row()
    }
  }

  save("{title} settlement.csv", sheet.take_text())
}

pub fn download_handovers(campaign_id: Text, title: Text, latest_round: Int) {
  var sheet = csv.Writer.for_people(',', [:general, :words, :words, :words])
  sheet.write_row(["Round", "Edition", "From", "To", "Planned", "Confirmed", "Withdrawn"])
  for round in 1..=latest_round {
    records = await Server.handovers.of_round(campaign_id, round)
    for record in records {
      handover = record.handover
      sheet.write_cell("{round}")
      sheet.write_cell(handover.edition.label)
      sheet.write_cell(name_of(handover.giver))
      sheet.write_cell(name_of(handover.receiver))
      for copies in [handover.copies, handover.received, record.withdrawn] {
        sheet.write_cell("{copies}")
      }

      sheet.end_row()
    }
  }

  save("{title} handovers.csv", sheet.take_text())
}

// Excel needs the byte order mark to read accented letters.
fn save(name: Str, text: Str) {
  Files.download(Files.from_bytes(name, "text/csv", "\u{feff}{text}"))
}

fn cell(copies: Int?) -> Text {
  if copies is some(number) { "{number}" } else { "" }
}
