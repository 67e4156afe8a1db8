// Copies that were found, or turned out to be short, since the last round.
import ./copies { Copies, CopyCount, Edition }

pub table Direction | label: Str {
  found             | "Found"
  short             | "Short"
}

pub data Change { direction: Direction, copies: CopyCount }
pub data Correction { regular: Change, large_print: Change }

pub const no_correction = Correction.found(copies.no_copies)

// A set-aside lender is known to hold nothing so far, so this is also how its late count is kept.
pub fn Correction.found(found: Copies) -> Correction {
  Correction {
    regular: Change { direction: :found, copies: found.regular },
    large_print: Change { direction: :found, copies: found.large_print },
  }
}

pub fn Correction.as_count(self) -> Copies {
  Copies { regular: @regular.copies, large_print: @large_print.copies }
}

pub fn Correction.is_empty(self) -> Bool { @regular.copies == 0 and @large_print.copies == 0 }

// This is negative for copies that are short.
pub fn Correction.in_edition(self, edition: Edition) -> Int {
  spec part = if edition is :regular { @regular } else { @large_print }
  claim result.abs() == part.copies
    and (result < 0) == (part.direction is :short and part.copies > 0)

  change = if edition is :regular { @regular } else { @large_print }
  if change.direction is :found { change.copies } else { -change.copies }
}

// As in "9 regular copies found and 1 large print copy short".
pub fn Correction.describe(self) -> Text {
  if @is_empty() { return "no change" }
  Edition.all
    .filter(edition => @in_edition(edition) != 0)
    .map(edition => {
      change = @in_edition(edition)
      "{edition.describe(change.abs())} {if change > 0 { "found" } else { "short" }}"
    })
    .join(" and ")
}

pub fn Correction.describe_as_count(self) -> Text {
  "a late count of {Edition.regular.describe(@regular.copies)} and {@large_print.copies.with_commas()} in large print"
}

// A correction as its form has it. A form merges two people's edits field by field, but it takes a
// case and what's in it from the same person.
pub type TypedChange = found(CopyCount) | short(CopyCount)
pub data TypedCorrection { regular: TypedChange, large_print: TypedChange }

pub fn Correction.as_typed(self) -> TypedCorrection {
  TypedCorrection { regular: @regular.as_typed(), large_print: @large_print.as_typed() }
}

fn Change.as_typed(self) -> TypedChange {
  if @direction is :found { :found(@copies) } else { :short(@copies) }
}

pub fn TypedCorrection.correction(self) -> Correction {
  claim result.as_typed() == self

  Correction { regular: @regular.change(), large_print: @large_print.change() }
}

fn TypedChange.change(self) -> Change {
  match self {
    :found(found) => Change { direction: :found, copies: found }
    :short(short) => Change { direction: :short, copies: short }
  }
}
