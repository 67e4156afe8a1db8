// Starts the server, which embeds the built page. Its settings are HOST, PORT, HOSTS, DATA,
// STET_BEHIND_PROXY, ADMIN_EMAIL, ADMIN_PASSWORD and those in mail_settings.stet.

import cores
import settings
import system
import server/backend
import server/built_page
import server/compression
import server/config
import server/earlier_pages
import server/http
import server/mail
import server/private_rows
import server/saved_state
import ./access
import ./account_mail
import ./checking
import ./corrections
import ./figures
import ./handovers
import ./home
import ./mailing
import ./people
import ./round_notices
import ./rounds
import ./routes
import ./secrecy
import ./stages
import ./statements
import ./state { database }

// Only these, and the rules, can look inside a saved count or a waiting correction.
claim never uses private_rows.read_as except [
  access.held_by,
  access.correction_of,
  access.needs_checking,
  checking.flag,
  state.State.rules,
]

// And only these ask them for one. secrecy.stet proves that the queries give none away.
claim never uses access.held_by except [
  figures.tally,
  statements.statement,
  figures.record_count,
  stages.close_count,
]

claim never uses access.correction_of except [
  corrections.reporters,
  corrections.report,
  corrections.send_late_count,
  corrections.withdraw,
  rounds.preview,
  rounds.settle_again,
]

claim never uses access.needs_checking except [
  corrections.reporters,
  home.once_corrected,
  round_notices.send_all,
  rounds.preview,
  rounds.settle_again,
]

claim never uses access.mail_reader except [round_notices.send_all]

// These act on a correction that their caller may not see.
claim never uses checking.flag except [checking.after_confirming]
claim never uses checking.after_confirming except [handovers.confirm]

// Any other mail goes through mailing.stet, which keeps each address's in order.
claim never uses mail.try_send except [
  mailing.deliver,
  account_mail.send_codes,
  account_mail.send_links,
]

fn main() {
  system.private_file_modes()  // so that this machine's other users can't read what it saves
  host = settings.host("HOST") else "127.0.0.1"
  port = settings.port("PORT") else 8080
  routes.config().validate(host)  // so that a bad setting stops it before it upgrades the data
  var page = built_page.load()
  with saved_state.Store = database.open(state.store_options) {
    // After a deploy, a returning visitor then downloads only what has changed in the scripts.
    earlier_pages.remember(edit page, database.upload_folder().path)
    people.add_first_admin()

    // Up to four cores serve requests. They share what's provided above, and each has its own
    // copy of anything that's created inside this call (stet doc SERVICE.cores).
    cores.each(config.core_count(port), _ => {
      http.serve(
        host,
        port,
        routes.config(),
        routes.identify,
        backend.error_response,
        store: database.upkeep(),
        router => {
          routes.add(edit router)

          router.public_page("GET /*", page)
          router.health("/healthz", () => true)
        },
        order: compression.Gzipped(),
      )
    })
  }
}
