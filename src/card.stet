// A survey card, which records one party's stay on one island.
import json { Json }
import sql { Row }
import time { Date }
import ./places { Country, Place }

// Someone who stays for over a year is a resident, and not a visitor.
pub const max_nights = 366

pub type Serial = Text
  where is_serial(it), "must be 1 to 64 letters, digits, hyphens or underscores"

pub type PartySize = Int where 1 <= it <= 10_000

// The bound catches a year that was written with two digits.
pub type Day = Date where it.year >= 1900, "must be in 1900 or later"

fn is_serial(text: Str) -> Bool {
  1 <= text.size <= 64
    and text.bytes.all(byte => byte.is_letter() or byte.is_digit() or byte is '-' | '_')
}

pub type BirthYear = Int where it >= 1800, "must be 1800 or later"

// A flight or a sailing, such as LI521. Each has one spelling, so cards can be compared by it.
pub type Passage = Text where is_passage(it), "must be 1 to 16 capitals or digits"

fn is_passage(text: Str) -> Bool {
  1 <= text.size <= 16 and text.bytes.all(byte => byte is 'A'..='Z' | '0'..='9')
}

pub data Card {
  island: Place,
  serial: Serial,  // The island's own number for the card.
  arrived: Day,
  departed: Day,
  party_size: PartySize,
  home_country: Country,
  previous_port: Place,
  next_port: Place,
  // The details, which tell apart parties that are otherwise alike. Each may be blank.
  birth_year: BirthYear? = none,  // Of the party's oldest member.
  arrived_by: Passage? = none,
  departed_by: Passage? = none,
} where arrived <= departed

pub Card is Json
pub Card is Row

pub fn Card.nights(self) -> Int {
  claim result == @departed.day_number() - @arrived.day_number() and result >= 0

  time.days_between(@arrived, @departed)
}

pub fn Card.is_day_visit(self) -> Bool {
  claim result == (@nights() == 0)

  @arrived == @departed
}

pub fn Card.visitor_nights(self) -> Int { @party_size * @nights() }

pub spec fn people_on(cards: [Card]) -> Int { cards.sum(card => card.party_size) }

pub spec fn visitor_nights_on(cards: [Card]) -> Int {
  cards.sum(card => card.party_size * card.nights())
}

pub spec fn on_island(cards: [Card], island: Str) -> [Card] {
  cards.filter(card => card.island == island)
}

// What stays the same on all of a party's cards.
pub data Cohort { home_country: Text, party_size: Int }
pub Cohort is Row

pub fn Card.cohort(self) -> Cohort {
  Cohort { home_country: @home_country, party_size: @party_size }
}

pub spec fn Card.is_in(self, cohort: Cohort) -> Bool {
  @home_country == cohort.home_country and @party_size == cohort.party_size
}
