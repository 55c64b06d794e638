// Which camps may stand in for each other. Two camps are neighbors if no camp lies between them.
import ./trail { Km, Trail, distance }

pub type Neighbors { choices: Map<Text, List<Text>> }

data Site { name: Text, km: Km }

pub fn Neighbors.new(trail: Trail) -> Neighbors {
  sites = trail.camps.map((name, camp) => Site { name, km: camp.km }).sorted_by(site => site.km)
  spots = sites.chunks_by(site => site.km).list()  // Several camps may share a position.
  var choices = Map<Text, List<Text>>()
  for at, spot in spots {
    nearby = spots[max(at - 1, 0)..min(at + 2, spots.size)].flat_map(each => copy each)
    for site in spot { choices[site.name] = nearest_first(site, nearby) }
  }

  Neighbors { choices }
}

// Returns the camp itself, and then its neighbors from the nearest to the farthest.
pub fn Neighbors.choices_for(self, camp: Str) -> [Text] {
  from self

  @choices.get(camp) else panic("the camp's name has been checked")
}

pub spec fn Neighbors.offers(self, asked: Str, camp: Text) -> Bool {
  @choices.get(asked) is some(camps) and camps.has(camp)
}

fn nearest_first(home: Site, sites: [Site]) -> List<Text> {
  sites
    .sorted_by(site => (site.name != home.name, distance(home.km, site.km), site.km, site.name[..]))
    .map(site => site.name)
}
