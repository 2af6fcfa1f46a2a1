// What a visitor sees in place of any screen that needs an account.
import router
import ./sign_in { SignInForm }

pub view Welcome() {
  <main class="welcome">
    <div class="pitch">
      <div class="fan" aria-hidden="true">
        for label in ["3", "5", "8", "?"] { <span>{label}</span> }
      </div>
      <p class="name">"Estimation Rounds"</p>
      <p>
        "Size your tasks with hidden cards, so that the loudest voice doesn't decide. Talk when you're far apart, and see what fits in the next two weeks."
      </p>
    </div>
    <div class="stack">
      if router.segments().first() == "join" {
        <p class="alert primary sign-in">
          "Sign in or create an account to accept your invitation."
        </p>
      }
      <SignInForm/>
    </div>
  </main>
}
