// Chooses, of the ways to serve the most people, one with the least walking.
import ./roster { Roster }
import ./sharing { Sharing }
import ./transport

pub fn shortest_roster(sharing: Sharing) -> Roster {
  Roster { catchments, capacities, .. } = sharing.roster
  going = transport.solve(catchments, capacities)
  var roster = Roster(catchments)
  for post, capacity in capacities {
    if capacity == 0 { continue }
    roster.open(post)
    for at, walk in catchments.of(post) {
      if going.get((walk.village, post)) is some(people) { roster.admit(post, at, people) }
    }
  }

  if roster.served != sharing.roster.served { panic("the shortest roster has lost people") }
  roster
}
