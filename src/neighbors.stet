// Which camps may stand in for each other. Two camps are neighbors if no camp lies between them.
import ./rules { are_neighbors, camp_km, is_between }
import ./trail { Km, Trail, distance }

pub type Neighbors { choices: Map<Text, List<Text>> }

data Site { name: Text, km: Km }

pub fn Neighbors.new(trail: Trail) -> Neighbors {
  claim result.are_those_of(trail)

  sites = trail.camps.map((name, camp) => Site { name, km: camp.km }).sorted_by(site => site.km)
  prove every site in sites { camp_km(trail, site.name) == site.km }
  prove every name, camp in trail.camps {
    any site in sites { site.name == name and site.km == camp.km }
  }

  var choices = Map<Text, List<Text>>()
  for at, site in sites {
    invariant every earlier in sites[..at] { choices.has(earlier.name) }
    invariant every asked, camps in choices {
      every camp: Text { camps.has(camp) == are_neighbors(trail, asked, camp) }
    }

    choices[site.name] = nearest_first(site, sites_around(sites, site.km))
  }

  Neighbors { choices }
}

// Returns the camp itself, and then its neighbors from the nearest to the farthest.
pub fn Neighbors.choices_for(self, camp: Str) -> [Text] {
  from self

  @choices.get(camp) else panic("the camp's name has been checked")
}

pub spec fn Neighbors.offers(self, asked: Str, camp: Text) -> Bool {
  @choices.get(asked) is some(camps) and camps.has(camp)
}

// Each camp is offered all of its neighbors, and no other camp.
pub spec fn Neighbors.are_those_of(self, trail: Trail) -> Bool {
  every asked: Text, camp: Text { @offers(asked, camp) == are_neighbors(trail, asked, camp) }
}

// Returns the sites at `km`, and those at the next position on either side. Several camps may share
// a position.
fn sites_around(sites: [Site], km: Km) -> [Site] {
  proved require sites.sorted((a, b) => a.km < b.km)

  claim every site in result {
    sites.has(site) and every other in sites { not is_between(km, other.km, site.km) }
  }

  claim every site in sites {
    result.has(site) or any other in sites { is_between(km, other.km, site.km) }
  }

  below = sites.partition_point(site => site.km < km)
  above = sites.partition_point(site => site.km <= km)
  low = if below > 0 { sites[below - 1].km } else { km }
  high = if above < sites.size { sites[above].km } else { km }
  sites[
    sites.partition_point(site => site.km < low)..sites.partition_point(site => site.km <= high)
  ]
}

fn nearest_first(home: Site, sites: [Site]) -> List<Text> {
  claim every name: Text {
    result.has(name) == any site in sites { site.name == name }
  }

  sites
    .sorted_by(site => (site.name != home.name, distance(home.km, site.km), site.km, site.name[..]))
    .map(site => site.name)
}
