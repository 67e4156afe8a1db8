// The people whom this user may let in.
import avatar { Avatar }
import calls
import ../../src/seats { Applicant }

pub view Applicants(waiting: List<Applicant>) {
  if not waiting.is_empty() {
    <section>
      <hgroup>
        <h2>"Waiting to be let in"</h2>
        <p>"They'll be able to report for the partner, so check that you know the address."</p>
      </hgroup>
      <ul class="list applicants">
        for applicant in waiting { <ApplicantRow applicant={applicant}/> }
      </ul>
    </section>
  }
}

view ApplicantRow(applicant: Applicant) {
  live decision = calls.deciding_on(applicant)
  live partner = applicant.partner

  <li>
    <Avatar name={applicant.name}/>
    <div>
      <p>
        if applicant.is_new_partner {
          "{applicant.name} would like to add {@partner.name} ({@partner.kind.label})"
        } else {
          "{applicant.name} would like to join {@partner.name}"
        }
      </p>
      <small>{applicant.email}</small>
    </div>
    <button
      class="ghost"
      aria-label="Decline {applicant.email}"
      on.click={await Server.seats.decline(@decision.seen)}
    >
      "Decline"
    </button>
    <button
      aria-label="Let in {applicant.email}"
      on.click={await Server.seats.admit(@decision.seen)}
    >
      "Let in"
    </button>
  </li>
}
