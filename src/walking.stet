// Chooses, of the ways to serve the most people, one with the least walking.
import ./roster { Roster }
import ./sharing { Sharing }
import ./transport

// Any roster that serves the most gives everyone in a settled village a post that's done, and fills
// the other posts from the other villages. So those are two problems, which can be solved apart.
pub fn shortest_roster(sharing: Sharing) -> Roster {
  Roster { catchments, capacities, .. } = sharing.roster
  populations = catchments.region().villages.map(village => Int(village.population))
  by_village = transport.solve(
    catchments,
    needs: only_where(populations, sharing.is_settled, true),
    supplies: only_where(capacities, sharing.is_done, true),
  )
  by_post = transport.solve(
    catchments,
    needs: only_where(capacities, sharing.is_done, false),
    supplies: only_where(populations, sharing.is_settled, false),
  )

  var going = Map<(Int, Int), Int>()  // by village and post
  for place in 0..populations.size {
    for link in by_village[place] { going[(place, link.column)] = link.people }
    for link in by_post[place] { going[(link.column, place)] = link.people }
  }

  var roster = Roster(catchments)
  for post, capacity in capacities {
    if capacity == 0 { continue }
    roster.open(post)
    for at, walk in catchments.of(post) {
      if going.get((walk.village, post)) is some(people) { roster.admit(post, at, people) }
    }
  }

  if roster.served != sharing.roster.served { panic("the shortest roster has lost people") }
  roster
}

fn only_where(amounts: [Int], marks: [Bool], wanted: Bool) -> List<Int> {
  List.filled_by(amounts.size, at => if marks[at] == wanted { amounts[at] } else { 0 })
}
