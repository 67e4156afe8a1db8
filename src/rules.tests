// These tests break each rule on purpose. The mutations never do, so nothing else would notice if a
// rule were weakened or removed.
import server/saved_state
import ./state { Campaign, CampaignDetails, Partner, PartnerDetails, Stage }

const now = Moment.epoch() + 1000h

fn campaign_at(stage: Stage) -> Campaign {
  Campaign { details: CampaignDetails { title: "Kindred", author: "Octavia E. Butler" }, stage }
}

// There's one campaign, whose id is "read".
fn city(stage: Stage) -> State {
  var sample = State {}
  sample.campaigns.put("read", campaign_at(stage))
  sample
}

// Returns the name of the rule that refuses this edit, or "" if none does. Cora is a coordinator.
fn refusal(before: State, user_id: Str, make_edit: fn(edit State)) -> Text {
  role: Role = if user_id == "cora" { :coordinator } else { :member }
  var after = copy before, tx = saved_state.fake_tx(user_id, now, role.rank())
  make_edit(edit after)
  saved_state.run_rules(before, after, edit tx)
  if tx.broken_rule is some(broken) { "{broken.text()}" } else { "" }
}

test "only a coordinator sets someone else's name" {
  expect refusal(State {}, each("ann", "cora"), db => db.names.put("ann", "Ann")) == ""
  expect refusal(State {}, "bo", db => db.names.put("ann", "Ann"))
    == "only a coordinator sets someone else's name"
}

test "only a coordinator starts or changes a campaign" {
  rule = "only a coordinator starts or changes a campaign"
  expect refusal(State {}, "cora", db => db.campaigns.put("read", campaign_at(:lending))) == ""
  expect refusal(State {}, "ann", db => db.campaigns.put("read", campaign_at(:lending))) == rule
  expect refusal(city(:lending), "ann", db => db.campaigns.remove("read")) == rule
}

test "only a coordinator adds, edits or removes a partner" {
  rule = "only a coordinator adds, edits or removes a partner"
  cafe = Partner { details: PartnerDetails { name: "Cafe" } }
  expect refusal(State {}, "cora", db => db.partners.put("cafe", cafe)) == ""
  expect refusal(State {}, "ann", db => db.partners.put("cafe", cafe)) == rule
}
