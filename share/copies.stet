// Numbers of copies, in each edition.

pub table Edition | label: Str {
  regular         | "Regular print"
  large_print     | "Large print"
}

// The limit only catches slips of the keyboard, and is far above what one partner has.
pub type CopyCount = Int where 0 <= it <= 100_000, "Enter a whole number from 0 to 100,000."

pub data Copies { regular: CopyCount, large_print: CopyCount }

pub const no_copies = Copies { regular: 0, large_print: 0 }

pub fn Copies.in_edition(self, edition: Edition) -> CopyCount {
  claim result == if edition is :regular { @regular } else { @large_print }

  match edition {
    :regular => @regular
    :large_print => @large_print
  }
}

// As in "3 large print copies".
pub fn Edition.describe(self, copies: Int) -> Text {
  match self {
    :regular => copies.with_noun("regular copy", "regular copies")
    :large_print => copies.with_noun("large print copy", "large print copies")
  }
}
