// Settles a whole campaign, one edition at a time.
import ../share/copies { Copies, Edition, no_copies }
import ./settling { Outcome, Stake }

// What a partner has reported. `held` is none if it hasn't counted.
pub data Entry { partner_id: Text, lent: Copies, held: Copies? }

// `uncounted` has the ids of the lenders that never reported, and are taken to hold nothing.
pub data Settlement { regular: Outcome, large_print: Outcome, uncounted: List<Text> }

pub fn Settlement.new(entries: [Entry]) -> Settlement {
  Settlement {
    regular: settling.settle(stakes(entries, :regular)),
    large_print: settling.settle(stakes(entries, :large_print)),
    uncounted: entries.filter(entry => entry.held is none).map(entry => entry.partner_id),
  }
}

pub fn Settlement.in_edition(self, edition: Edition) -> read Outcome {
  match edition {
    :regular => @regular
    :large_print => @large_print
  }
}

fn stakes(entries: [Entry], edition: Edition) -> List<Stake> {
  entries.map(entry => Stake {
    partner_id: entry.partner_id,
    lent: entry.lent.in_edition(edition),
    held: (entry.held else no_copies).in_edition(edition),
  })
}
