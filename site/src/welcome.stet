// What a visitor sees: what the museum offers, and the form to sign in or join.
import ../../src/reference { Color }
import ./crystal { Crystal }
import ./sign_in { SignInForm }

pub view Welcome() {
  <main class="welcome">
    <div class="stack">
      <div class="row">
        for color in [Color.purple, Color.green, Color.yellow, Color.white, Color.blue] key color {
          <Crystal color={color}/>
        }
      </div>
      <h1>"May We Scratch It?"</h1>
      <p>"Bring the museum a mineral, and watch us work out what it is."</p>
      <ol>
        <li><strong>"Register your specimen."</strong> " Only you and our curators can see it."</li>
        <li>
          <strong>"Watch the list shrink."</strong>
          " See which minerals each result rules out, and why."
        </li>
        <li>
          <strong>"Have the last word."</strong>
          " Some tests leave a mark. We show you what each could tell us, and you say yes or no."
        </li>
      </ol>
    </div>
    <SignInForm/>
  </main>
}
