// What the game asks before something that can't be taken back.
import extra/tui { Frame, Style }
import ./app { App, Question }
import ./layout { status_top }

pub const warning_style = Style { color: :yellow }
pub const prompt_style = Style { color: :yellow, bold: true, reverse: true }
pub const answers = "y yes  n no"

pub data Wording { warning: Text, prompt: Text }

pub fn wording(game: App, question: Question) -> Wording {
  missing = game.sitting.ungranted().with_noun("wish", "wishes")
  match question {
    :shoot => Wording {
      warning: "There's film for one shot, and it would leave {missing} ungranted.",
      prompt: "Take the picture?",
    }
    :start_over => Wording {
      warning: "Everyone will go back to where they arrived, and your moves won't be kept.",
      prompt: "Start over?",
    }
    :quit => Wording {
      warning: if game.has_moves_to_lose() {
        "This portrait hasn't been taken, and your moves won't be kept."
      } else {
        "Today's portraits won't be kept."
      },
      prompt: "Close the studio?",
    }
  }
}

// It goes below the portrait, which the player needs to see in order to answer.
pub fn draw(edit frame: Frame, game: App, question: Question) {
  Wording { warning, prompt } = wording(game, question)
  frame.put(0, status_top, warning, warning_style)
  frame.put(0, status_top + 1, " {prompt} ", prompt_style)
}
