// What a visitor sees before they sign in.
import icons { Icon }
import ./sign_in { SignInForm }

pub view Welcome() {
  <main class="welcome">
    <div class="stack">
      <p class="row welcome-brand"><Icon name={icons.stamp}/>"Employment verification desk"</p>
      <h1>"Confirm only what I allow"</h1>
      <HowItWorks/>
    </div>
    <SignInForm/>
  </main>
}

pub view HowItWorks() {
  <ol class="steps">
    <li>
      <strong>"A landlord or lender asks"</strong>
      "about a job title, a start date, pay or an end date, and may name a minimum."
    </li>
    <li>
      <strong>"The employee chooses"</strong>
      "the exact value, only a yes or no, or nothing, for each question."
    </li>
    <li>
      <strong>"A personnel clerk releases"</strong>
      "the response, and everyone keeps the same dated copy."
    </li>
  </ol>
}
