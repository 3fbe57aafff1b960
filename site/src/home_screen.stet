// The first screen, which is a different board for each role.
import ../../src/account
import ./layout { Shell }

view Home() at "/" in Shell {
  live me = await Server.account.me()

  <h1>"Hello, {@me.name}"</h1>
}
