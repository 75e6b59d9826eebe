// What a visitor sees.
import icons { Icon }
import ./next_steps { HowItWorks }
import ./sign_in { SignInForm }

pub view Welcome() {
  <main class="welcome">
    <div class="stack pitch">
      <Icon name={icons.atom}/>
      <h1>"Find your thesis project"</h1>
      <p class="muted">
        "Students rank projects, and supervisors rank students. Nobody is shown the order of anyone else's list. Nobody is placed with someone they left off their own."
      </p>
    </div>
    <SignInForm/>
    <HowItWorks/>
  </main>
}
