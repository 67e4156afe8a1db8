// The settlement as a file, for a partner's own stock records.
import csv
import ../../src/statements { Statement }

pub fn download(title: Str, statement: Statement) {
  var sheet = csv.Writer.for_people(',', [:words, :words])
  var headings: List<Text> = ["Edition", "Partner", "Lent", "Goes without", "Gets back", "Counted"]

  // With this column, each loan is still the sum of its parts.
  has_set_aside = not statement.set_aside.is_empty()
  if has_set_aside { headings.push("Set aside") }
  sheet.write_row(headings)
  for part in statement.editions {
    for line in part.lines.sorted_by(line => line.partner.name) {
      sheet.write_cell(part.edition.label)
      sheet.write_cell(line.partner.name)
      sheet.write_cell("{line.lent}")
      sheet.write_cell(if line.loss is some(loss) { "{loss}" } else { "" })
      sheet.write_cell(if line.loss is some(loss) { "{line.lent - loss}" } else { "" })
      sheet.write_cell(if line.held is some(held) { "{held}" } else { "Not reported" })
      if has_set_aside {
        sheet.write_cell(if line.loss is none { "{line.lent}" } else { "" })
      }

      sheet.end_row()
    }
  }

  // Excel needs the byte order mark to read accented letters.
  text = "\u{feff}{sheet.take_text()}"
  Files.download(Files.from_bytes("{title} settlement.csv", "text/csv", text))
}
