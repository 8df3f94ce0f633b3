// Plans a network as main does, for the tests that only need the cards or the pipes that are left.
import ./cards { Card }
import ./district { District, Targets }
import ./leftovers { Leftover }
import ./network { Network }
import ./planner

pub fn cards_for(town: Network, targets: Targets = Targets {}) -> List<Card> {
  outcome = planner.make_plan(District.new(town, targets))
  cards.for_plan(town, targets, outcome.plan)
}

pub fn leftovers_for(town: Network, targets: Targets = Targets {}) -> List<Leftover> {
  district = District.new(town, targets)
  leftovers.find(district, planner.make_plan(district))
}
