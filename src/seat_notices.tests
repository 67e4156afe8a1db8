import calls { Seen }
import tasks
import server/scenarios { Checkpoint, TestClient, anonymous, checkpoint, kill, start, wait }
import ./account { has_code, joined, mailed_code, signed_in }
import ./city { add_partner, seat }
import ./inbox { begin_outage, end_outage, quiet_moment }
import ./main { play }
import ./partners
import ./people { id_of, invited }
import ./reset
import ./seats

with scenarios

// Cora is a coordinator, and Ann speaks for the library.
data Library { id: Text, cora: TestClient, ann: TestClient }

fn new_library() -> Library {
  (cora, ann) = (invited("cora", :coordinator).0, joined("ann"))
  id = add_partner(cora, "Library")
  seat(cora, ann, id)
  Library { id, cora, ann }
}

fn Library.invite(self, name: Str) {
  @cora.send(Server.people.invite_to_partner(@id, name, "{name}@example.com"))
}

fn Library.remove(self, name: Str) { @cora.send(Server.seats.remove(@id, id_of(@cora, name))) }

// Each mail since then, other than a code or an invitation, as its reader and its first line.
fn told(since: Checkpoint) -> List<Text> {
  wait(20s)
  ["admin", "ann", "cora", "dee", "eli"].flat_map(name => {
    mails = since.outgoing_calls("MAIL {name}@example.com").filter(sent => not has_code(sent))
    expect mails.all(sent => not sent.body.contains("@"))
    mails
      .map(sent => "{name}: {sent.body.lines()[0].replace(", who is a coordinator,", "")}")
      .sorted()
  })
}

test "a partner's people hear when a coordinator invites or removes someone" {
  play(() => {
    library = new_library()
    inviting = checkpoint()
    library.invite("dee")
    expect told(inviting) == ["ann: cora has invited dee to speak for Library."]
    anonymous().send(Server.reset.set_password(mailed_code("dee", inviting), "a-password"))

    removing = checkpoint()
    library.remove("ann")
    expect told(removing)
      == ["ann: cora has removed ann from Library.", "dee: cora has removed ann from Library."]
    expect removing.outgoing_calls("MAIL dee@example.com")[0].contains("/partners/{library.id}")

    admitting = checkpoint()
    seat(signed_in("dee"), joined("eli"), library.id)
    expect told(admitting).is_empty()
  })
}

test "a partner's people hear when a coordinator admits someone, even if that's their colleague" {
  play(() => {
    library = new_library()
    seat(library.ann, library.cora, library.id)
    since = checkpoint()
    seat(library.cora, joined("eli"), library.id)
    expect told(since) == ["ann: cora has let eli in to speak for Library."]
  })
}

test "nobody hears of someone who leaves, or of a change that's refused or does nothing" {
  play(() => {
    library = new_library()
    (cora, eli) = (copy library.cora, joined("eli"))
    for person in [copy cora, copy eli] { seat(library.ann, person, library.id) }
    since = checkpoint()
    expect cora.send(Server.people.withdraw(id_of(cora, "ann"))) fails _
    expect library.invite("eli") fails _
    cora.send(Server.seats.remove(add_partner(cora, "Shop"), id_of(cora, "ann")))
    eli.send(Server.seats.remove(library.id, id_of(cora, "eli")))
    library.remove("cora")
    expect told(since).is_empty()
  })
}

test "an invitation that's deleted or moved is a removal, and one that's sent again isn't" {
  play(() => {
    library = new_library()
    library.invite("dee")
    again = quiet_moment()
    library.invite("dee")
    expect told(again) == ["ann: cora has invited dee to speak for Library."]

    since = checkpoint()
    if each(true, false) {
      library.cora.send(Server.people.withdraw(id_of(library.cora, "dee")))
    } else {
      Library { ..library, id: add_partner(library.cora, "Shop") }.invite("dee")
    }

    expect told(since)
      == ["ann: cora has removed dee from Library.", "dee: cora has removed dee from Library."]
  })
}

test "disabling a partner's people doesn't keep a change quiet" {
  play(() => {
    (library, since) = (new_library(), checkpoint())
    library.cora.send(Server.people.set_disabled(id_of(library.cora, "ann"), true))
    library.invite("dee")
    expect told(since) == ["ann: cora has invited dee to speak for Library."]
  })
}

test "held-up mail outlasts a restart, and the people and the partner that it's about" {
  play(() => {
    (library, since) = (new_library(), checkpoint())
    cora = copy library.cora
    begin_outage()
    library.invite("dee")
    cora.send(Server.people.withdraw(id_of(cora, "dee")))
    library.remove("ann")
    cora.send(Server.partners.remove(Seen.of(cora.send(Server.partners.one(library.id)).partner)))
    kill()
    start([])
    end_outage()
    expect told(since) == [
      "ann: cora has invited dee to speak for Library.",
      "ann: cora has removed ann from Library.",
      "ann: cora has removed dee from Library.",
      "dee: cora has removed dee from Library.",
    ]
  })
}

test "if two coordinators remove someone at once, they're told once" {
  play(() => {
    library = new_library()
    coordinators = [copy library.cora, signed_in("admin")]
    (removal, since) = (Server.seats.remove(library.id, id_of(library.cora, "ann")), checkpoint())
    statuses =
      simulate(only: [], () => tasks.map_index(2, i => coordinators[i].post_call(removal).status()))
    expect statuses == [200, 200] and told(since).size == 1
  })
}

test "a name can't add lines to the mail" {
  play(() => {
    (library, since) = (new_library(), checkpoint())
    library.cora.send(Server.people.invite_to_partner(library.id, "dee\n\nday", "dee@example.com"))
    expect told(since) == ["ann: cora has invited dee day to speak for Library."]
  })
}
