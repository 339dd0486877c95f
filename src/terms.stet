// What it takes to pass. Each saved game names the terms that it began with, so to change them, add
// a row and leave these as they are.
import ./rota { Worker }

pub table Terms       | pass_mark: Int | needs_clean_last_week: Bool {
  score_alone         | 50             | false
  score_and_last_week | 70             | true
}

pub const for_new_games: Terms = :score_and_last_week

pub fn Terms.are_met(self, points: Int, over_limit_in_last_week: [Worker]) -> Bool {
  points >= @pass_mark and (over_limit_in_last_week.is_empty() or not @needs_clean_last_week)
}
