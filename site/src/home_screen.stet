// Sends each person to the screen where their work is.
import router
import ../../src/access { Rights }
import ../../src/account
import ./layout { Shell }

view HomeScreen() at "/" in Shell {
  live me = await Server.account.me()

  task go_on { router.replace(first_screen(@me.rights)) }
}

fn first_screen(rights: Rights) -> Href {
  if rights.led_team is not none { return "/points" }
  if rights.may_announce { return "/ranking" }
  if rights.may_give_roles { "/people" } else { "/announcements" }
}
