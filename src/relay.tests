// A mail relay for scenes that can refuse one address, or be slow with it, as Stet's own can't.
import net
import streams
import tasks
import server/scenarios { start }

// Where in its talk with the server a relay may object, or stop to think.
pub type Step = sender | recipient | end_of_mail

// This applies to each address that begins with `to`. A `reply` of "" hangs up.
pub data Mood { to: Text, step: Step, reply: Text = "250 OK", delay: Duration = 0s }

// `began` is when the server connected to send it.
pub data Mail { to: Text, began: Moment, text: Text }

pub type Mailroom { mood: Mood? = none, tries: List<Mail> = [], taken: List<Mail> = [] }

pub shared port Relay = Mailroom {
  set_mood,
  mood_for,
  note_try,
  note_taken,
  tries_for,
  taken_for,
  mail_for,
}

pub fn Mailroom.new() -> Mailroom { Mailroom {} }
pub fn Mailroom.set_mood(edit self, mood: Mood?) { @mood = mood }

pub fn Mailroom.mood_for(self, to: Str, step: Step) -> Mood? {
  if @mood is some(mood) and mood.step == step and to.starts_with(mood.to) { mood } else { none }
}

pub fn Mailroom.note_try(edit self, mail: Mail) { @tries.push(mail) }
pub fn Mailroom.note_taken(edit self, mail: Mail) { @taken.push(mail) }

pub fn Mailroom.tries_for(self, name: Str) -> List<Moment> {
  @tries.filter(it => it.to == "{name}@example.com").map(it => it.began)
}

// In the order that the relay took them.
pub fn Mailroom.taken_for(self, name: Str) -> List<Mail> {
  @taken.filter(it => it.to == "{name}@example.com")
}

pub fn Mailroom.mail_for(self, name: Str) -> List<Text> { @taken_for(name).map(it => it.text) }

// Restarts the server with this relay, once the mail from setting the scene has gone.
pub fn use_relay() {
  scenarios.wait(20s)
  start(["SMTP=127.0.0.1:2525"])
}

pub fn serve() {
  listener = net.listen("127.0.0.1", 2525) catch e { panic("{e}") }
  tasks.workers(
    () => listener.next_client(),
    server => {
      talk(server) catch _ { return }
    },
  )
}

fn talk(server: net.Conn) {
  began = Clock.now()
  var lines = streams.LineReader.new(1000), to = "", text = ""
  server.add("220 Ready\r\n")
  while server.next_line(edit lines) {
    line = lines.line().utf8_lossy()
    if line.starts_with("MAIL FROM:") {
      _ = answer(server, "", :sender)
    } else if line.strip_prefix("RCPT TO:<")?.strip_suffix(">") is some(address) {
      to = address
      Relay.note_try(Mail { to, began, text })
      _ = answer(server, to, :recipient)
    } else if line == "DATA" {
      server.add("354 Go on\r\n")
      while server.next_line(edit lines) and lines.line() != "." {
        text.add("{lines.line().utf8_lossy()}\n")
      }

      if answer(server, to, :end_of_mail) {
        Relay.note_taken(Mail { to, began, text: text.replace("=\n", "") })
      }
    } else {
      server.add("250 OK\r\n")
    }
  }
}

type HungUp {}

// Returns true if the relay agreed.
fn answer(server: net.Conn, to: Str, step: Step) -> Bool {
  mood = Relay.mood_for(to, step) else Mood { to, step }
  _ = tasks.sleep(mood.delay)
  if mood.reply.is_empty() { fail HungUp {} }
  server.add("{mood.reply}\r\n")
  mood.reply.starts_with("250")
}
