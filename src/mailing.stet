// How mail about a campaign or a partner's people is sent, whichever queue it waits in.
import error
import smtp
import server/jobs
import server/mail
import server/members { Member }
import server/slots
import ./letters { Letter }
import ./mail_settings { Mailer }
import ./state { database, State }

const time_to_try = 720h

// A full mailbox or a sending limit can be worded like a bad address, so no answer is final.
const retries = jobs.Options {
  waits: jobs.doubling(1s, 10m),
  give_up: :not_ever,
  max_concurrent: 8,
  max_concurrent_per_owner: 8,
}

// This runs until the server stops. account_mail.stet logs what's wrong with the settings.
pub fn run<Q: jobs.Queue>(queue: Q, send: concurrent fn(Mailer, Href, Q.Value) fails error.Error) {
  (mailer, site_url) = (mail_settings.mailer(), mail_settings.site_url()) catch _ { return }

  // With `:one_peer`, a relay that hangs up at one address would slow the mail to all the others.
  queue.run_calls(database, :exact, options: retries, job => {
    send(mailer, site_url, job.value) catch e {
      fail if Clock.now() - job.added_at < time_to_try { e } else { jobs.give_up(e) }
    }
  })
}

const one_at_a_time = slots.Limit { name: "mail to one address", max_per_key: 1 }

// Call this in the `send` that's given to `run`. `write` returns none for old news. It's only
// called once the relay has finished with any other mail to that address, so the last that it takes
// is the last that was written.
pub fn deliver(mailer: Mailer, email: Str, link: Href, write: fn() -> Letter?) {
  sent = slots.try_run(one_at_a_time, email, () => {
    if write() is some(letter) { hand_to_relay(mailer, email, letter, link) }
  })

  // Waiting here would keep other people's mail waiting too.
  if sent is none { fail jobs.again_in(2s) }
}

// Like `deliver`, for mail to an account about a campaign. One that's disabled or gone gets none.
pub fn deliver_to_member(
  mailer: Mailer,
  site_url: Href,
  campaign_id: Str,
  person_id: Str,
  write: fn(State, Member) -> Letter?,
) {
  member = database.members().get(person_id) else return
  if member.disabled { return }
  link: Href = "{site_url}/campaigns/{campaign_id}"
  deliver(mailer, member.name, link, () => write(database.state(), member))
}

fn hand_to_relay(mailer: Mailer, email: Str, letter: Letter, link: Href) {
  address = smtp.Address.parse_international(email) else return
  message = smtp.Mail {
    sender: smtp.Mailbox { name: "Books Lent to the City", address: mailer.sender },
    to: [smtp.Mailbox { name: "", address }],
    subject: letter.subject,
    text: "{letter.text}\n\n{link}\n",
  }

  with mail.Transport = mailer.relay { jobs.require_sent(mail.try_send("", message)) }
}
