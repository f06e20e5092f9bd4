// What a visitor sees at any address: a word about the board, and the form to sign in.
import icons { Icon }
import ./sign_in { SignInForm }

pub view Welcome() {
  <main>
    <div class="pitch">
      <Icon name={icons.spool} class="emblem"/>
      <p class="name">"Skein"</p>
      <p class="motto">"Discussions wander. You won't lose the thread."</p>
      <ul>
        <li><Icon name={icons.check_check}/>"Mark just the stretches that you've read."</li>
        <li><Icon name={icons.merge}/>"They stay read when topics are split or merged."</li>
        <li><Icon name={icons.link}/>"A post's link follows it wherever it goes."</li>
      </ul>
    </div>
    <SignInForm/>
  </main>
}
