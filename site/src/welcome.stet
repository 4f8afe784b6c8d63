// What a visitor sees: how a draft works, and the form to sign in.
import icons { Icon }
import router
import ./sign_in { SignInForm }

pub view Welcome() {
  <main class="welcome">
    <div class="pitch">
      <Icon name={icons.spray_can} class="logo"/>
      <h1>"The Chore Draft"</h1>
      <p>"Split the big cleanup without the big argument."</p>
      <ol class="bare">
        <li>
          <Icon name={icons.clipboard_list}/>
          <span><b>"List the jobs."</b>" Give each a length in minutes."</span>
        </li>
        <li>
          <Icon name={icons.scale}/>
          <span><b>"Take turns."</b>" Whoever has the fewest minutes picks next."</span>
        </li>
        <li>
          <Icon name={icons.heart}/>
          <span><b>"Out that day?"</b>" Your private wish list picks for you."</span>
        </li>
        <li>
          <Icon name={icons.list_checks}/>
          <span><b>"Get scrubbing."</b>" The draft becomes everyone's checklist."</span>
        </li>
      </ol>
    </div>
    <div class="door">
      if router.segments().first() == "join" {
        <p class="alert primary sign-in">
          "You've been invited to a cleanup. Sign in or create an account to see it."
        </p>
      }
      <SignInForm/>
    </div>
  </main>
}
