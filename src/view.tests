// Whole games, of any keys. Each feature's own tests are in a file that's named for it.
import ./duet { Step, expect_model_agrees }
import ./fixtures { EarlyNumber }
import ./player { Player }
import ./studio { Place }

test "whatever is pressed, nobody is lost and a photograph stays as it is" (choices: List<u8>) {
  var player = Player.new(4, 1)
  _ = player.press("")
  for choice in choices.first_items(100) {
    before = copy player.game
    events = player.session.active_events()
    player.session.send_event(events[choice % events.size])
    _ = player.press("")

    game = player.game
    sitters = game.preview().sitters
    expect sitters.map(it => it.person) == game.sitting.puzzle.arrival.sitters.map(it => it.person)
    expect Set.of(sitters.map(it => it.place)).size == sitters.size
    expect sitters.all(it => it.place.column < game.sitting.puzzle.width)
    if before.sitting.is_shot and before.number == game.number {
      expect game.sitting == before.sitting
    }
  }
}

type Steps = List<Step> where it.size <= 30

test "whatever is played, the screen agrees with a plain model" (
  seed: u8,
  number: EarlyNumber,
  steps: Steps,
) {
  set_time_limit(120s)
  expect_model_agrees(seed, number, steps)
}

test "the model agrees with a day that has a perfect portrait, a near miss and a look at the answer" {
  corner = Place { row: :step, column: 0 }
  expect_model_agrees(1960, each(1, 2, 3, 4, 5, 6), [
    :lead(0, corner),
    :see_prints,
    :press(:answer),
    :press(:no_or_next),
    :press(:esc),
    :solve,
    :move(0, corner),
    :press(:undo),
    :press(:shoot),
    :press(:shoot_then_yes),
    :press(:undo),
    :see_prints,
    :press(:no_or_next),
    :solve,
    :lead(4, corner),
    :press(:shoot_then_yes),
    :see_prints,
    :press(:answer),
    :see_prints,
    :press(:no_or_next),
    :press(:shoot_then_yes),
  ])
}
