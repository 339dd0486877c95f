// What scenes read from the server's replies.
import json
import server/scenarios { Reply }
import ../../exposure

// A refusal's status and code.
pub fn refusal_of(reply: Reply) -> Text { "{reply.status()} {reply.text_at("error")}" }

pub fn micrograms(reply: Reply, path: Str) -> Int {
  json.decode<exposure.Milligrams>(reply.json_at(path)).units
}

// Where a worker is in a review.
pub fn entry_of(review: Reply, worker: Str) -> Text {
  at = List.filled_by(8, at => review.text_at("workers.{at}.worker")).find(worker)
  "workers.{at else panic("everyone is reviewed")}"
}

pub fn micrograms_on(review: Reply, worker: Str, day: Int) -> Int {
  micrograms(review, "{entry_of(review, worker)}.daily_mg_m3.{day - 1}")
}

// A review's score, its pass mark, who was over the limit in the last week, and whether it passed.
pub fn verdict(review: Reply) -> Text {
  ["score", "pass_mark", "over_limit_in_last_week", "passed"]
    .map(name => review.json_at(name))
    .join(" ")
}

// A review's score, whether it passed, and who was worst exposed and by how much.
pub fn outcome(review: Reply) -> Text {
  ["score", "passed", "worst_worker", "worst_mg_m3"].map(name => review.json_at(name)).join(" ")
}
