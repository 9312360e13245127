// What a visitor sees: what the app is for, beside the form to sign in.
import icons { Icon }
import ./explanation { ExplanationButton }
import ./layout { app_name }
import ./sign_in { SignInForm }

pub view Welcome() {
  <main class="welcome">
    <div class="stack">
      <p class="wordmark"><Icon name={icons.feather}/>{app_name}</p>
      <h1>"There's only one piano."</h1>
      <p class="lead">
        "Divide a loved one's belongings by what they mean to each of you, with no haggling and no money changing hands."
      </p>
      <ol>
        <li>
          <b>"The executor lists the belongings,"</b> " and marks those that the will assigns."
        </li>
        <li><b>"Each heir spreads 100 points"</b> " over the rest. Nobody else ever sees them."</li>
        <li><b>"Everyone gets a fair share,"</b> " and can check it by their own points."</li>
      </ol>
      <div><ExplanationButton/></div>
    </div>
    <div class="stack">
      <SignInForm/>
      <p class="muted">
        "Named as an heir? Create an account with the address that the executor has for you."
      </p>
    </div>
  </main>
}
