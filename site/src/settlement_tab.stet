// How the missing copies were shared, with enough detail for a partner to check it.
import icons { Icon }
import locale
import ../../src/statements { EditionStatement, Statement }
import ./shares_table { SharesTable }
import ./shelf { Shelf }
import ./spreadsheet

pub view SettlementTab(title: Str, statement: Statement, is_preview: Bool) {
  if is_preview {
    <p class="alert">"This is a preview from the counts so far. Only coordinators can see it."</p>
  }
  if not statement.set_aside.is_empty() {
    <p class="alert warning">
      "There's no count from {locale.list(statement.set_aside)}. A lender with no count is set aside: its loan is left out of the sums, and it neither gives nor receives."
    </p>
  }
  if not statement.taken_as_empty.is_empty() {
    <p class="alert warning">
      "There's no count from {locale.list(statement.taken_as_empty)}, so it's taken as no copies."
    </p>
  }
  for edition in statement.editions { <EditionSection statement={edition}/> }
  if not is_preview {
    <button on.click={spreadsheet.download(title, statement)}>
      <Icon name={icons.download}/>"Download as a spreadsheet"
    </button>
  }
  <details class="method">
    <summary>"How the losses are shared"</summary>
    <p>
      "A partner's exact share is the missing copies, times what it lent, divided by all that was lent. Each share is rounded down to whole copies, and those that are left over go to the largest remainders. In a tie the bigger lender bears the copy, and then the partner that was added first."
    </p>
  </details>
}

view EditionSection(statement: EditionStatement) {
  live set_aside = statement.lines.filter(line => line.loss is none)
  live lent = statement.lines.filter(line => line.loss is not none).sum(line => line.lent)
  live held = statement.lines.sum(line => line.held else 0)

  <section class="settled {statement.edition.name}">
    <hgroup>
      <h2 class="edition">{statement.edition.label}</h2>
      <p class="verdict">
        if @set_aside.is_empty() {
          {verdict(@lent, @held)}
        } else {
          {verdict_without(@set_aside.map(line => line.partner.name).sorted(), @lent, @held)}
        }
      </p>
    </hgroup>
    if not statement.lines.is_empty() {
      <Shelf lent={@lent} held={@held} set_aside={@set_aside.sum(line => line.lent)}/>
      <SharesTable statement={statement}/>
    }
  </section>
}

fn verdict(lent: Int, held: Int) -> Text {
  if held > lent {
    extras = (held - lent).with_noun("extra copy goes", "extra copies go")
    "Nothing is missing, and {extras} to the campaign."
  } else if lent == 0 {
    "No copies were lent."
  } else if held == lent {
    "Every copy came back."
  } else {
    part = locale.percent(F64(lent - held) / F64(lent), max_decimals: 1)
    "{(lent - held).with_noun("copy is", "copies are")} missing, so each lender goes without about {part} of what it lent."
  }
}

// This speaks only of the partners that counted, since nobody knows what `silent` are holding.
fn verdict_without(silent: [Text], lent: Int, held: Int) -> Text {
  if lent == 0 and held == 0 { return "No lender of this edition has counted." }
  sums = "The partners that counted lent {lent.with_commas()} and hold {held.with_commas()}."
  if held == lent { return "{sums} None of those is missing." }
  if held < lent { return "{sums} {verdict(lent, held)}" }
  extras = (held - lent).with_noun("extra copy goes", "extra copies go")
  "{sums} {extras} to the campaign, and may belong to {silent.join(" or ")}."
}
