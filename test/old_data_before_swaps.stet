// Checks that games which were saved before there were swaps still open, and can go on with swaps.
import exec
import json { Json }
import web
import ./built { kill_and_restart, put, work }
import ./old_data

// From the last build without swaps. Ann has two games that were begun like the scenes'
// `two_booths_game`. One is finished, and the other is on day 4.
const archive = embed "before_swaps.tar.gz"

type Milligrams = Decimal(3)

data Sample { day: Int, worker: Text, tasks: List<Text> }
data Game is Json { samples: List<Sample> }
data Week { worker: Text, hours: Map<Text, List<Text>> }
data Handbook is Json { workers: List<Week> }
data Swap is Json { weekday: Text, hours: List<Int>, worker: Text, cover: Text }

data WorkerReview {
  worker: Text,
  average_mg_m3: Milligrams,
  average_without_swaps_mg_m3: Milligrams,
  hours_swapped: Int,
  daily_mg_m3: List<Milligrams>,
}

data Review is Json {
  score: Int,
  score_without_swaps: Int,
  passed: Bool,
  over_limit_in_last_week: List<Text>,
  worst_if_nothing_done_mg_m3: Milligrams,
  workers: List<WorkerReview>,
}

fn check_finished(api: web.Client, id: Str) -> Review {
  review = api.get_json<Review>("/games/{id}/review")
  if review.score != 60 or review.score_without_swaps != 60 { panic("an old score changed") }
  if review.workers.any(it => it.hours_swapped != 0) { panic("an old day has swaps") }

  (handbook, game) = (api.get_json<Handbook>("/factory"), api.get_json<Game>("/games/{id}"))
  if game.samples.map(sample => sample.day) != [1, 1, 1, 2, 2, 2] { panic("a sample is lost") }
  for sample in game.samples {
    week =
      handbook.workers.first_where(it => it.worker == sample.worker) else panic("no such worker")
    weekday = if sample.day == 1 { "monday" } else { "tuesday" }
    if week.hours.get(weekday) != sample.tasks { panic("an old sample's tasks are wrong") }
  }

  review
}

// Hana takes a course on day 4, and from day 7 covers Dev for two hours a day.
fn play_on(api: web.Client, id: Str) {
  _ = api.post_json<Game>("/games/{id}/courses", `{"worker":"hana","machine":"hand_sander"}`)
  relief = ["monday", "tuesday", "wednesday", "thursday", "friday"].map(weekday => {
    Swap { weekday, hours: [2, 3], worker: "dev", cover: "hana" }
  })

  for day in 4..=20 {
    if day == 7 {
      put(api, "/games/{id}/swaps", json.object().put("swaps", relief).finish())
    }

    samplers: List<Text> = if day == 7 { ["dev", "hana"] } else { [] }
    _ = work(api, id, day, samplers)
  }
}

fn check_relieved(review: Review, base: Review) {
  if not review.passed or not review.over_limit_in_last_week.is_empty() { panic("relief failed") }
  if review.score != 71 or review.score_without_swaps != 60 { panic("a score is wrong") }
  if review.worst_if_nothing_done_mg_m3 != 13.639 { panic("the untouched month is wrong") }
  for it in review.workers {
    unswapped =
      base.workers.first_where(other => other.worker == it.worker) else panic("no such worker")
    is_right = match it.worker {
      "dev" => it.hours_swapped == 28 and 1.871 <= it.average_mg_m3 <= 1.877
      "hana" => it.hours_swapped == 28 and 0.719 <= it.average_mg_m3 <= 0.725
      else => it == unswapped
    }

    if not is_right or it.average_without_swaps_mg_m3 != unswapped.average_mg_m3 {
      panic("a worker's figures are wrong")
    }
  }
}

fn main() {
  var (server, api) = old_data.open(archive)
  saved = old_data.games(api)
  if saved.map(game => game.today) != [4, none] { panic("the old games weren't found") }
  base = check_finished(api, saved[1].id)
  play_on(api, saved[0].id)

  server = kill_and_restart(server)
  check_relieved(api.get_json<Review>("/games/{saved[0].id}/review"), base)
  _ = exec.stop(server, :term, 10s)
}
