// What a party asks for.
import json { Json }
import time { Date }
import ./ledger { Headcount }
import ./trail { Km }

pub type CampNames = List<Text> where not it.is_empty(), "a trip needs at least one night"

pub data Trip is Json {
  start: Text,  // the trailhead where the party walks in
  first_night: Date,
  camps: CampNames,  // one for each night
  finish: Text,      // the trailhead where it walks out
} where first_night.plus_days(camps.size - 1) is not none, "the trip ends after the year 9999"

pub type Trips = List<Trip> where not it.is_empty(), "an application needs at least one trip"

pub data Application is Json {
  id: Text,
  party_size: Headcount,
  max_daily_km: Km,
  trips: Trips,  // alternatives, with the favorite first
}
