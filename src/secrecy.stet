// Proves that the queries about a campaign's figures don't depend on the numbers in another
// partner's count, or in its waiting correction. Nothing calls this code.
import server/backend { Now, User }
import server/private_rows { Private }
import ../share/copies { Copies }
import ./corrections
import ./figures
import ./home
import ./rounds
import ./statements
import ./roles { Role }
import ./settling { Party }
import ./state { Count, SavedCorrection, State }
import ./access

// A refusal could give a count away too, so those are compared as well.
type Reply<T, E> = answered(T) | refused(E)

fn reply<T, E>(ask: fn() -> T fails E) -> Reply<T, E> {
  :answered(ask() catch refusal { return :refused(refusal) })
}

// Some partner's count, with other numbers.
pub data Recount { campaign_id: Text, partner_id: Text, held: Copies }

// Other partners are told that it has counted, so this only replaces a count that's there.
fn is_hidden(db: State, user: User, recount: Recount) -> Bool {
  user.role < Role.coordinator.rank()
    and db.seats.get(user.id)?.partner_id != recount.partner_id
    and db.counts.has((recount.campaign_id, recount.partner_id))
}

fn save(edit db: State, recount: Recount) {
  count = Private(recount.partner_id, Count { held: recount.held })
  db.counts.put((recount.campaign_id, recount.partner_id), count)
}

pub fn tally_keeps_secret(
  edit db: State,
  user: User,
  now: Now,
  id: Text,
  recount: Recount,
) -> ProofOnly<Bool> fails nothing {
  claim result

  if not is_hidden(db, user, recount) { return proof_only(true) }
  before = reply(() => figures.tally(user, db, now, id))
  ids_before = db.taking_part(id)
  save(edit db, recount)
  ids_after = db.taking_part(id)
  proof same_members_sorted(ids_before, ids_after, (a, b) => a < b)
  prove identical(ids_before, ids_after)
  after = reply(() => figures.tally(user, db, now, id))
  proof_only(identical(before, after))
}

pub fn statement_keeps_secret(
  edit db: State,
  user: User,
  id: Text,
  recount: Recount,
) -> ProofOnly<Bool> fails nothing {
  claim result

  if not is_hidden(db, user, recount) { return proof_only(true) }
  before = reply(() => statements.statement(user, db, id))
  save(edit db, recount)
  after = reply(() => statements.statement(user, db, id))
  proof_only(identical(before, after))
}

// Some partner's waiting correction, or the campaign's, with any numbers, and whether or not it
// needs checking. Here it needn't even have been there before.
pub data Recorrection { campaign_id: Text, party: Party, saved: SavedCorrection }

fn is_anothers(db: State, user: User, other: Recorrection) -> Bool {
  user.role < Role.coordinator.rank()
    and not (other.party is :partner(id) and db.seats.get(user.id)?.partner_id == id)
}

fn save_correction(edit db: State, other: Recorrection) {
  db.put_correction(other.campaign_id, other.party, other.saved)
}

pub fn reporters_keeps_secret(
  edit db: State,
  user: User,
  id: Text,
  other: Recorrection,
) -> ProofOnly<Bool> fails nothing {
  claim result

  if not is_anothers(db, user, other) { return proof_only(true) }
  before = reply(() => corrections.reporters(user, db, id))
  save_correction(edit db, other)
  after = reply(() => corrections.reporters(user, db, id))
  proof_only(identical(before, after))
}

pub fn preview_keeps_secret(
  edit db: State,
  user: User,
  id: Text,
  spares_trips: Bool,
  other: Recorrection,
) -> ProofOnly<Bool> fails nothing {
  claim result

  if not is_anothers(db, user, other) { return proof_only(true) }
  before = reply(() => rounds.preview(user, db, id, spares_trips))
  save_correction(edit db, other)
  after = reply(() => rounds.preview(user, db, id, spares_trips))
  proof_only(identical(before, after))
}

pub fn prompts_keep_secret(
  edit db: State,
  user: User,
  id: Text,
  other: Recorrection,
) -> ProofOnly<Bool> fails nothing {
  claim result

  if not is_anothers(db, user, other) { return proof_only(true) }
  viewer = access.find_viewer(db, user) else return proof_only(true)
  before = home.once_corrected(db, viewer, id)
  save_correction(edit db, other)
  after = home.once_corrected(db, viewer, id)
  proof_only(identical(before, after))
}
