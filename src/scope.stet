// Which cards and trips a report counts.
import ./card { Card }
import ./period { Period }
import ./stayovers
import ./trips { Trip }

// Whether a report counts the cards that have no nights. They're chained either way.
pub type DayVisits = include | exclude

pub data Scope { period: Period, day_visits: DayVisits = :include }

pub spec fn Scope.counted_cards(self, cards: [Card]) -> [Card] {
  @period.own(cards).filter(card => @day_visits == :include or card.nights() >= 1)
}

// Each of `found` has an arrival in the period.
pub spec fn Scope.counted_trips(self, found: [Trip]) -> [Trip] {
  found.filter(trip => @day_visits == :include or stayovers.is_stayover_trip(trip, @period))
}

pub fn Scope.counts_card(self, card: Card) -> Bool {
  @period.has(card) and (@day_visits == :include or not card.is_day_visit())
}

// `trip` has an arrival in the period.
pub fn Scope.counts_trip(self, trip: Trip) -> Bool {
  @day_visits == :include or stayovers.has_stayover(trip, @period)
}
