// How the missing copies were shared, with enough detail for a partner to check it.
import icons { Icon }
import locale
import ../../share/label { heading_of }
import ../../src/statements { EditionStatement, ListedCorrection, Statement }
import ./shares_table { SharesTable }
import ./shelf { Shelf }
import ./spreadsheet

pub view SettlementTab(campaign_id: Str, title: Str, statement: Statement, is_preview: Bool) {
  if is_preview {
    <p class="alert">"This is a preview from the counts so far. Only coordinators can see it."</p>
  }
  <RoundFigures statement={statement}/>
  if not is_preview {
    <div class="row">
      <button on.click={spreadsheet.download(title, statement)}>
        <Icon name={icons.download}/>"Download as a spreadsheet"
      </button>
      <button on.click={await spreadsheet.download_handovers(campaign_id, title, statement.round)}>
        <Icon name={icons.download}/>"Download every round's handovers"
      </button>
    </div>
  }
  <details class="method">
    <summary>"How the losses are shared"</summary>
    <p>
      "A partner's exact share is the missing copies, times what it lent, divided by all that was lent. Each share is rounded down to whole copies, and those that are left over go to the largest remainders. In a tie the bigger lender bears the copy, and then the partner that was added first."
      if statement.round > 1 {
        " Each round works this out afresh, from all that's held: the counts and the corrections so far, wherever confirmed handovers have taken them."
      }
      if spared_count(statement) > 0 {
        " Where a trip is spared, its giver then goes without one fewer and its receiver without one more, which leaves both less than one copy from their exact shares."
      }
      if not statement.set_aside.is_empty() { " Loans that are set aside have no part in this." }
    </p>
  </details>
}

pub fn spared_count(statement: Statement) -> Int { statement.editions.sum(it => it.spared.size) }

pub view RoundFigures(statement: Statement) {
  if statement.round > 1 {
    <div class="taken">
      <h2>"Corrections in round {statement.round}"</h2>
      <ul>
        for correction in statement.corrections key (correction.partner?.id else "") {
          <li><b>{heading_of(correction.partner)}</b> ": {describe(correction)}"</li>
        }
      </ul>
    </div>
  }
  if not statement.set_aside.is_empty() {
    <p class="alert warning">
      "There's no count from {locale.list(statement.set_aside)}. A lender with no count is set aside: its loan is left out of the sums, and it neither gives nor receives."
    </p>
  }
  if not statement.taken_as_empty.is_empty() {
    <p class="alert warning">
      "There's no count from {locale.list(statement.taken_as_empty)}, so it's taken as no copies."
    </p>
  }
  for edition in statement.editions {
    <EditionSection statement={edition} is_first_round={statement.round == 1}/>
  }
}

fn describe(correction: ListedCorrection) -> Text {
  if correction.is_late_count {
    correction.taken.describe_as_count()
  } else if correction.taken == correction.reported {
    correction.taken.describe()
  } else {
    "{correction.reported.describe()}, which would have left less than none, and so is cut to {correction.taken.describe()}"
  }
}

view EditionSection(statement: EditionStatement, is_first_round: Bool) {
  live set_aside = statement.lines.filter(line => line.loss is none)
  live lent = statement.lines.filter(line => line.loss is not none).sum(line => line.lent)
  live held = shares_table.all_held(statement)

  <section class="settled {statement.edition.name}">
    <hgroup>
      <h2 class="edition">{statement.edition.label}</h2>
      <p class="verdict">
        if @set_aside.is_empty() {
          {verdict(@lent, @held)}
        } else {
          {
            verdict_without(
              @set_aside.map(line => line.partner.name).sorted(),
              @lent,
              @held,
              statement.campaign?.held else 0,
            )
          }
        }
      </p>
    </hgroup>
    if not statement.lines.is_empty() or statement.campaign is not none {
      <Shelf lent={@lent} held={@held} set_aside={@set_aside.sum(line => line.lent)}/>
      <SharesTable statement={statement} is_first_round={is_first_round}/>
    }
    if not statement.spared.is_empty() {
      <div class="spared">
        <h3>"Spared trips"</h3>
        <ul>
          for trip in statement.spared key trip.giver.id {
            <li>
              <b>{trip.giver.name}</b>
              " kept {statement.edition.describe(1)} that "
              <b>{trip.receiver.name}</b>
              " would have had."
            </li>
          }
        </ul>
      </div>
    }
  </section>
}

fn verdict(lent: Int, held: Int) -> Text {
  if held > lent {
    "Nothing is missing, and {extras(lent, held)} to the campaign."
  } else if lent == 0 {
    "No copies were lent."
  } else if held == lent {
    "Every copy came back."
  } else {
    "{missing(lent, held)} missing, so each lender {goes_without(lent, held)}."
  }
}

// This speaks only of the partners that counted, since nobody knows what `silent` are holding.
fn verdict_without(silent: [Text], lent: Int, held: Int, campaign_held: Int) -> Text {
  var sums = "The partners that counted lent {lent.with_commas()} and hold {(held - campaign_held).with_commas()}"
  if campaign_held > 0 {
    sums += ", and the campaign holds {campaign_held.with_commas()}"
  }

  if held > lent {
    "{sums}, so {extras(lent, held)} to the campaign, and may belong to {silent.join(" or ")}."
  } else if lent == 0 {
    "No lender of this edition has counted."
  } else if held == lent {
    "{sums}, so they bear no loss."
  } else {
    "{sums}, so {missing(lent, held)} missing. Each of those partners {goes_without(lent, held)}."
  }
}

fn extras(lent: Int, held: Int) -> Text {
  (held - lent).with_noun("extra copy goes", "extra copies go")
}

fn missing(lent: Int, held: Int) -> Text { (lent - held).with_noun("copy is", "copies are") }

fn goes_without(lent: Int, held: Int) -> Text {
  part = locale.percent(F64(lent - held) / F64(lent), max_decimals: 1)
  "goes without about {part} of what it lent"
}
