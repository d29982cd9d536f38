// The two steps that can't be undone, each of which asks first.
import widgets/dialog
import ./desk { writing_desk }
import ./game { crow_game }
import ./progress
import ./recital { speech_recital }
import ./rules/crows { Crow }

pub helper confirmations(crow: Crow, game: crow_game, desk: writing_desk, recital: speech_recital) {
  pub action offer_to_start_over() {
    skip if running

    asked_about = copy game.notes
    is_sure = await dialog.confirm(
      "Give back the cheese?",
      detail: "This erases your notebook, your wedges, the magpie’s dare and any feather for {crow.name}. Her rules stay the same.",
      accept: "Give it back",
      is_destructive: true,
    )

    // Another tab may have begun a new game while the question was open.
    if not is_sure or game.notes != asked_about { return }
    progress.forget(crow.number)
    desk.start_from([])
  }

  pub action offer_to_give_up() {
    skip if running

    is_sure = await dialog.confirm(
      "See her rules?",
      detail: "That gives up the magpie’s dare for {crow.name}. You keep your wedges.",
      accept: "Give up the dare",
      is_destructive: true,
    )

    if not is_sure { return }
    recital.stop()
    progress.give_up_dare(crow)
  }

  // The dare may end while the question is open, or another tab may start her over.
  task withdraw_question {
    run while game.win is none or game.notes.dare.is_over()

    offer_to_give_up.stop()
  }
}
