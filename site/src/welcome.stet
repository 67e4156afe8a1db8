// What a visitor sees.
import ./sign_in { SignInForm }

pub view Welcome() {
  <main class="welcome">
    <div class="stack">
      <div class="books" aria-hidden="true">
        for book in 0..14 { <span></span> }
      </div>
      <h1>"Books Lent to the City"</h1>
      <p class="lead">
        "Libraries, schools and shops pool copies of one book for a citywide read, then share the losses fairly when the copies come back."
      </p>
      <ol>
        <li><b>"Lend."</b> " Record the copies that you put in."</li>
        <li><b>"Count."</b> " Say how many you hold at the end, whoever lent them."</li>
        <li><b>"Hand over."</b> " See who should bring how many to whom."</li>
      </ol>
    </div>
    <SignInForm/>
  </main>
}
