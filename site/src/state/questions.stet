// Asks before the two steps that can't be undone. A question is about the walk as she sees it, so
// it goes if another tab changes that.
import widgets/dialog
import ./game
import ./other_tabs
import ./visit

pub action ask_to_give_up() {
  skip if running

  changes = other_tabs.changes
  is_yes = await dialog.confirm(
    "End the walk here?",
    detail: "Your circuit will be closed as it stands, and laid over the true one.",
    accept: "Give up",
    decline: "Keep walking",
  )

  if is_yes and other_tabs.is_unchanged_since(changes) { game.give_up() }
}

pub action ask_to_start_again() {
  skip if running

  changes = other_tabs.changes
  is_yes = await dialog.confirm(
    "Walk it again?",
    detail: "This circuit and its score will be rubbed out.",
    accept: "Start again",
    decline: "Keep this walk",
    is_destructive: true,
  )

  if is_yes and other_tabs.is_unchanged_since(changes) { visit.start_again() }
}

task withdraw {
  restart on other_tabs.changes

  ask_to_give_up.stop()
  ask_to_start_again.stop()
}
