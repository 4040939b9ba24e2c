// The two buttons that ask before they act, since each gives up or erases a game.
import widgets/dialog
import ../play

pub table Question | label: Str      | title: Str             | yes: Str {
  lift             | "Lift the cup"  | "Lift the cup?"        | "Show me the dice"
  start_over       | "Play it again" | "Play this cup again?" | "Cover the dice"
}

fn warning(question: Question) -> Text {
  if question == :lift {
    return "You'll see the dice, but the game will end with no stars."
  }

  lost = if play.game.is_won() { "your stars for it" } else { "this game" }
  "It will hide the same dice, and {lost} will be erased."
}

// A question lasts only as long as its button, and each game has a button of its own. So the key
// withdraws it when another game takes this one's place, even one that looks just the same.
pub view QuestionButton(question: Question, ...button) {
  <ButtonForOneGame key={play.game_key} question={question} .../>
}

view ButtonForOneGame(question: Question, ...button) {
  live is_offered = match question {
    :lift => not play.game.is_over()
    :start_over => play.game.is_over()
  }

  var is_asking = false

  // The dialog goes whenever this task is stopped.
  task ask {
    run while @is_asking and @is_offered

    asked_about = copy play.so_far
    is_sure = await dialog.confirm(
      question.title,
      detail: warning(question),
      accept: question.yes,
      is_destructive: question == :lift,
    )
    if not is_sure {
      @is_asking = false
      return
    }

    match question {
      :lift => play.lift(asked_about)
      :start_over => play.start_over(asked_about)
    }
  }

  // Whether a yes or another tab has ended the game, the focus has no button to go back to.
  task go_to_ending {
    run while @is_asking and question == :lift and play.game.is_over()

    @is_asking = false
    Window.focus("ending-title")
    Window.scroll_into_view("cup-title")
  }

  if @is_offered {
    <button type="button" on.click={@is_asking = true} ...>{question.label}</button>
  }
}
