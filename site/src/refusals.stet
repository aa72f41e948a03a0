// What the page says when something can't be built.
import widgets/toasts
import ./valley/valley { Refusal, most_stacks }

pub fn show(refusal: Refusal) { toasts.show(explain(refusal)) }

fn explain(refusal: Refusal) -> Text {
  match refusal {
    :no_room => "There's no room for a stack there. Try an open field."
    :too_many_stacks => "The merchant can keep only {most_stacks} stacks."
    :adds_no_lane => "That's too short, or too close to a lane that's there."
    :no_barn => "There's no barn there."
    :has_loft(farm) => "{farm} barn has a loft already."
    :too_dear(price) => "The purse can't pay the {price.with_commas()} pence for that."
    :wagon_short(horse, farm) => "{horse}'s wagon is on its way to {farm} barn, with too few bales to fill a loft too. Try again once it has called."
    :behind_accounts => "The accounts are in the way."
  }
}
