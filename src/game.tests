import ./conditions { Seed }

pub fn seeded_game(seed: Seed) -> Game { Game(Deal(seed), :given_seed) }

fn levels(game: Game) -> List<Size?> { game.samples().map(sample => sample.level) }

fn work_through(edit game: Game, last_day: Day) {
  while game.today() is some(day) and day <= last_day { game.play(:work_shift(day, [])) }
}

test "Monday's sample is back on Wednesday morning, and later controls don't alter it" {
  var game = seeded_game(1)
  game.play(:work_shift(1, [:cleo]))
  expect game.today() == 2 and levels(game) == [none]

  game.play(:buy_hood(:belt_sander, :booth))
  game.play(:work_shift(2, [:cleo]))
  met = exposure.simulate_shift(Deal(1).conditions(), Controls(), 1)[Int(Worker.cleo)].level()
  expect game.today() == 3 and levels(game) == [met, none]

  work_through(edit game, 3)
  expect levels(game)[0] == met and levels(game)[1] is some(hooded) and hooded < met / 2
}

test "the last samples come back when the month ends, and then nothing can be changed" {
  var game = seeded_game(1)
  work_through(edit game, 19)
  game.play(:work_shift(20, [:ada, :ben, :hana]))
  expect game.today() is none and levels(game).count(level => level is not none) == 3
  expect game.play(:work_shift(21, [])) fails :month_is_over
  expect game.play(:prop_doors([])) fails :month_is_over
}

test "a shift needs today's date, and up to three different workers" {
  var game = seeded_game(1)
  work_through(edit game, 1)
  expect game.play(:work_shift(each(-1, 1, 3), [])) fails :wrong_day
  expect game.play(:work_shift(2, [:ada, :ben, :cleo, :dev])) fails :too_many_samplers
  expect game.play(:work_shift(2, [:ada, :ada])) fails :sampled_twice
  expect game.today() == 2
}

test "a game that began on the old terms keeps them, and can't be swapped for one on the new" {
  begun = Game { ..seeded_game(1), terms: :score_alone }
  var game = copy begun
  work_through(edit game, 20)
  expect game.reveal()?.terms == Terms.score_alone and game.goes_on_from(begun)
  expect not seeded_game(1).goes_on_from(begun) and not begun.goes_on_from(seeded_game(1))
}
