// The first screen.
import icons { Icon }
import ../../src/account { Me }
import ./layout { Shell }

view Home() at "/" in Shell {
  live me = await Server.account.me()

  if not @me.is_let_in { <NotLetIn me={@me}/> }
}

view NotLetIn(me: Me) {
  <main class="flow narrow">
    <div class="empty">
      <Icon name={icons.tent}/>
      if me.profile.kind is :newcomer {
        <h1>"You're nearly in"</h1>
        <p>
          "Ask the market manager to let you in. The sheet will show here as soon as they have."
        </p>
      } else {
        <h1>"You aren't on the roster"</h1>
        <p>"If you should be, ask the market manager."</p>
      }
    </div>
  </main>
}
