// What a scene's people are mailed, and outages of the relay. For a relay that refuses one address
// or is slow with it, see relay.tests.
import server/scenarios { Checkpoint, checkpoint, set_peer, wait }

// Lets the mail that's already waiting go first.
pub fn quiet_moment() -> Checkpoint {
  wait(20s)
  checkpoint()
}

// Each mail that has reached them so far, oldest first.
pub fn mails_to(name: Str, since: Checkpoint) -> List<Text> {
  since.outgoing_calls("MAIL {name}@example.com").map(sent => sent.body)
}

// Waits for what's being sent, and returns the newest mail to them, or "" if there's none.
pub fn mail_to(name: Str, since: Checkpoint) -> Text {
  wait(20s)
  mails_to(name, since).last() else ""
}

// The lines of that mail between its opening and its link, apart from blank ones.
pub fn news_for(name: Str, since: Checkpoint) -> List<Text> {
  lines = mail_to(name, since).lines().filter(line => not line.is_empty()).map(line => Text(line))
  if lines.is_empty() { [] } else { lines[1..lines.size - 1] }
}

// Waits for what's being sent, and returns how many mails each of them has had.
pub fn mail_counts(names: [Str], since: Checkpoint) -> List<Int> {
  wait(20s)
  names.map(name => mails_to(name, since).size)
}

pub fn begin_outage() { set_peer("smtp", :down) }

// By default, this waits long enough for every mail that was held up to be tried again.
pub fn end_outage(then_wait: Duration = 15m) {
  set_peer("smtp", :ok)
  wait(then_wait)
}
