// Why a move isn't allowed, and what the player is told.
import error

pub type Refusal =
  | over_budget
  | hood_is_fixed
  | too_many_fans
  | no_opening
  | opening_taken
  | too_many_samplers
  | sampled_twice
  | bad_hours
  | too_many_hours
  | own_cover
  | on_break
  | swapped_twice
  | no_evidence
  | not_trained
  | no_course_left
  | wrong_day
  | month_is_over
  | month_not_over
  | too_soon_to_retry
  | retry_with_seed

pub table explain(refusal: Refusal) -> error.Error {
  :over_budget       => error.conflict("There isn't enough money left.", code: "over_budget")
  :hood_is_fixed     => error.conflict("A hood can only be upgraded.", code: "hood_is_fixed")
  :too_many_fans     => error.bad_request("There are only two fans.", code: "too_many_fans")
  :no_opening        => error.bad_request("A fan needs a window, or a wall with a door.", code: "no_opening")
  :opening_taken     => error.bad_request("Two fans can't share an opening.", code: "opening_taken")
  :too_many_samplers => error.bad_request("There are only three samplers.", code: "too_many_samplers")
  :sampled_twice     => error.bad_request("A worker wears one sampler.", code: "sampled_twice")
  :bad_hours         => error.bad_request("A swap needs hours from 1 to 8, each given once.", code: "bad_hours")
  :too_many_hours    => error.bad_request("A weekday has only four hours of swaps.", code: "too_many_hours")
  :own_cover         => error.bad_request("A swap takes two people.", code: "own_cover")
  :on_break          => error.bad_request("A break can't be swapped.", code: "on_break")
  :swapped_twice     => error.bad_request("Nobody can be in two swaps at once.", code: "swapped_twice")
  :no_evidence       => error.conflict("A swap needs a result that's over the action level.", code: "no_evidence")
  :not_trained       => error.conflict("Nobody may work a machine untrained.", code: "not_trained")
  :no_course_left    => error.conflict("There are only two places on courses.", code: "no_course_left")
  :wrong_day         => error.conflict("Only today's shift can be worked.", code: "wrong_day")
  :month_is_over     => error.conflict("The month is over.", code: "month_is_over")
  :month_not_over    => error.conflict("The review comes after the last shift.", code: "month_not_over")
  :too_soon_to_retry => error.conflict("This game can be retried after its last shift.", code: "month_not_over")
  :retry_with_seed   => error.bad_request("A retry can't have a seed of its own.", code: "retry_with_seed")
}
