// A farm, and what the survey has told it.
import ./grid { Peg }
import ./network { Network }
import ./route { Route, price_of }

// A farm that was refused is `reopened` when the land, the roads or the budget change.
pub type Answer = waiting | reopened | served(Route) | short(route: Route, missing: Int) | cut_off

pub data Farm { name: Text, peg: Peg, answer: Answer = :waiting }

pub fn Farm.paid(self) -> Int? {
  if @answer is :served(road) { road.price() } else { none }
}

pub fn Farm.is_refused(self) -> Bool { @answer is :short(_, _) | :cut_off }

// Which farm it is, whatever it has been told.
pub spec fn Farm.site(self) -> (Text, Peg) { (@name, @peg) }

pub spec fn Farm.is_answered(self) -> Bool { @answer is :served(_) | :short(_, _) | :cut_off }

pub spec fn Farm.cost(self) -> Int {
  if @answer is :served(road) { price_of(road.pieces) } else { 0 }
}

// The farm with any refusal taken back.
pub spec fn Farm.reconsidered(self) -> Farm {
  if @answer is :short(_, _) | :cut_off { Farm { ..self, answer: :reopened } } else { self }
}

// No farm has been dropped, moved, renamed or put in another's place, and none has lost its road.
pub spec fn are_kept(before: [Farm], after: [Farm]) -> Bool {
  before.size <= after.size and every k, farm in before {
    after[k].name == farm.name
      and after[k].peg == farm.peg
      and if farm.answer is :served(_) { after[k].answer == farm.answer }
  }
}

// What the farm has been told is true of these roads, with this much money left.
pub spec fn Farm.is_told_the_truth(self, roads: Network, funds: Int) -> Bool {
  match @answer {
    :waiting | :reopened => true
    :served(road) => roads.reaches(road.end()) and road.end().is_stop_at(@peg)
    :short(line, missing) =>
      roads.is_cheapest(@peg, line) and 0 < missing == price_of(line.pieces) - funds
    :cut_off => roads.has_no_route(@peg)
  }
}
