// The settlement as a file, for a partner's own stock records.
import csv
import ../../src/statements { Statement }

pub fn download(title: Str, statement: Statement) {
  var sheet = csv.Writer.for_people(',', [:words, :words])
  sheet.write_row(["Edition", "Partner", "Lent", "Goes without", "Gets back", "Counted"])
  for part in statement.editions {
    for line in part.lines.sorted_by(line => line.partner.name) {
      sheet.write_cell(part.edition.label)
      sheet.write_cell(line.partner.name)
      for copies in [line.lent, line.loss, line.lent - line.loss] { sheet.write_cell("{copies}") }
      sheet.write_cell(if line.held is some(held) { "{held}" } else { "Not reported" })
      sheet.end_row()
    }
  }

  // Excel needs the byte order mark to read accented letters.
  text = "\u{feff}{sheet.take_text()}"
  Files.download(Files.from_bytes("{title} settlement.csv", "text/csv", text))
}
