// Every workaround that has been recorded.
import ../../src/workarounds
import ./layout { Layout }

view RegisterScreen() at "/" in Layout {
  live listed = await Server.workarounds.list()

  <header>
    <h1>"Workarounds"</h1>
    <button on.click={Server.sign_out("/")}>"Sign out"</button>
  </header>
  <ul class="list">
    for row in @listed { <li>"{row.details.tag}: {row.details.timing.summary()}"</li> }
  </ul>
}
