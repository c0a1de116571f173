// Sends each person on to the screen that they use most.
import router
import ../../src/navigation
import ./shell { Shell }

view HomeScreen() at "/" in Shell {
  live waiting = await Server.navigation.waiting()

  task move_on {
    if @waiting.to_release is not none {
      router.replace("/desk")
    } else if @waiting.to_choose is not none {
      router.replace("/about-me")
    } else {
      router.replace("/requests")
    }
  }
}
