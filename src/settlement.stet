// Settles a whole campaign, one edition at a time.
import ../share/copies { Copies, Edition }
import ../share/correction { Correction }
import ./settling { Handover, Outcome, Party, Stake }

// What a partner has reported. `held` is none if it hasn't counted.
pub data Entry { partner_id: Text, lent: Copies, held: Copies? }

// A correction that a round took in. `taken` is what was reported, unless that had to be cut.
pub data SettledCorrection {
  party: Party,
  is_late_count: Bool,
  reported: Correction,
  taken: Correction,
}

// One round, of which closing the count makes the first. `uncounted` has the ids of the lenders
// that have yet to report, which have no shares. `first_number` is how many handovers the earlier
// rounds had.
pub data Settlement {
  regular: Outcome,
  large_print: Outcome,
  uncounted: List<Text>,
  round: Int = 1,
  first_number: Int = 0,
  corrections: List<SettledCorrection> = [],
}

pub fn Settlement.new(entries: [Entry]) -> Settlement {
  // Each edition is settled from its own figures alone, among the partners that counted.
  spec counted = entries.filter(entry => entry.held is not none)
  claim result.regular.shares.size == counted.size
    and result.large_print.shares.size == counted.size
  claim every i in 0..counted.size {
    spec entry = counted[i]
    entry.held is some(held)
      and result.regular.shares[i].stake
        == Stake { partner_id: entry.partner_id, lent: entry.lent.regular, held: held.regular }
      and result.large_print.shares[i].stake == Stake {
        partner_id: entry.partner_id,
        lent: entry.lent.large_print,
        held: held.large_print,
      }
  }

  // Each edition's losses and handovers are fair for those figures.
  claim result.regular.has_fair_losses() and result.regular.has_fair_handovers()
  claim result.large_print.has_fair_losses() and result.large_print.has_fair_handovers()
  claim result.regular.campaign_held == 0 and result.large_print.campaign_held == 0

  claim every it in result.regular.handovers { it.giver_id is not none }
  claim every it in result.large_print.handovers { it.giver_id is not none }
  claim result.regular.spared.is_empty() and result.large_print.spared.is_empty()
  claim result.round == 1 and result.first_number == 0 and result.corrections.is_empty()

  // Closing relies on this to know whom it's still waiting for.
  claim every id: Text {
    result.uncounted.has(id)
      == (any entry in entries { entry.partner_id == id and entry.held is none })
  }

  Settlement {
    regular: settling.settle(stakes(entries, :regular)),
    large_print: settling.settle(stakes(entries, :large_print)),
    uncounted: entries.filter(entry => entry.held is none).map(entry => entry.partner_id),
  }
}

// Earlier releases took a silent lender to hold nothing, and gave it a share. A count that
// they closed keeps that settlement.
pub fn Settlement.sets_aside(self, partner_id: Str) -> Bool {
  @uncounted.has(partner_id) and not @has_share(partner_id)
}

// Whoever has a share in one edition has one in both.
pub fn Settlement.has_share(self, partner_id: Str) -> Bool {
  claim result == @regular.has_share(partner_id)

  @regular.shares.any(share => share.stake.partner_id == partner_id)
}

// Nobody knows what such a lender had before it was brought copies, so it can't be settled again.
pub fn Settlement.takes_corrections(self) -> Bool {
  claim result == (every id in @uncounted { not @regular.has_share(id) })

  silent = Set.of(@uncounted)
  not @regular.shares.any(share => silent.has(share.stake.partner_id))
}

pub fn Settlement.is_silent(self, party: Party) -> Bool {
  party is :partner(id) and @uncounted.has(id)
}

pub fn Settlement.in_edition(self, edition: Edition) -> read Outcome {
  claim identical(result, if edition is :regular { @regular } else { @large_print })

  match edition {
    :regular => @regular
    :large_print => @large_print
  }
}

// A handover's number is `first_number` plus its position here. Dispatches and receipts are saved
// under that number, so the order can never change.
pub spec fn Settlement.all_handovers(self) -> [Handover] {
  @regular.handovers + @large_print.handovers
}

pub fn Settlement.handover_count(self) -> Int {
  claim result == @all_handovers().size

  @regular.handovers.size + @large_print.handovers.size
}

pub fn Settlement.spared_count(self) -> Int { @regular.spared.size + @large_print.spared.size }

// `at` is a position in the edition's own list.
pub fn Settlement.number_of(self, edition: Edition, at: Int) -> Int {
  @first_number + if edition is :regular { at } else { @regular.handovers.size + at }
}

pub fn Settlement.edition_of(self, number: Int) -> Edition {
  if number < @number_of(:large_print, 0) { :regular } else { :large_print }
}

pub fn Settlement.handover(self, number: Int) -> Handover? {
  claim result == @all_handovers().get(number - @first_number)

  if number < @first_number { return none }
  edition = @edition_of(number)
  @in_edition(edition).handovers.get(number - @number_of(edition, 0))
}

fn stakes(entries: [Entry], edition: Edition) -> List<Stake> {
  entries.filter(entry => entry.held is not none).map(entry => Stake {
    partner_id: entry.partner_id,
    lent: entry.lent.in_edition(edition),
    held: (entry.held else panic("it has counted")).in_edition(edition),
  })
}
