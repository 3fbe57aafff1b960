// The site's root, which sends each person on to the board for their role.
import router
import ../../src/account
import ./layout { Shell }

view Home() at "/" in Shell {
  live me = await Server.account.me()

  task go_to_board {
    match @me.role {
      :restaurant => router.replace("/drums")
      :driver => router.replace("/route")
      :dispatcher | :admin => router.replace("/dispatch")
    }
  }
}
