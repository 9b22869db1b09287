// Meets each row's need from the columns' supplies, with the least people times metres. Rows and
// columns are both places in the region, and a row can draw on the columns in its catchment.
//
// This is the Hungarian method. A column that runs out gets a price, and each row draws only on the
// columns for which metres plus price is least. It isn't graph.Network.min_cost_flow, which
// searches the whole region for each chain, where this one stays nearby.
import ./coverage { Catchments }

pub data Link { column: u32, metres: u32, people: u32 = 0 }

// One of a row's links.
data Place { row: u32, at: u32 }

// What a search may look at next. Of those that cost the same, it takes them in this order.
type Lead = spare_column(u32) | full_column(u32) | links_from(Place)

data Step { cost: Int, lead: Lead }

fn is_cheaper(a: Step, b: Step) -> Bool {
  a.cost < b.cost
    or (a.cost == b.cost and a.lead is :spare_column(_) and b.lead is not :spare_column(_))
}

type Row {
  links: List<Link>,  // nearest first
  search: Int = 0,  // the latest search that reached it, which the next two are for
  cost: Int = 0,  // what it costs to get here, not counting the next link and its column's price
  gives_up: u32 = 0,  // the link that the search came by
}

type Column {
  supply: Int,  // what's left of it
  price: Int = 0,
  users: List<Place> = [],  // the links that have people on them
  search: Int = 0,          // the latest search that reached it, which the next two are for
  cost: Int = 0,
  taken_by: Place = Place { row: 0, at: 0 },  // the link that the search came by
}

type Solver { rows: List<Row>, columns: List<Column>, search: Int = 0, steps: Heap<Step> = Heap() }

// Returns each row's links, with the people on them. It must be possible to meet all of the needs.
pub fn solve(catchments: Catchments, needs: [Int], supplies: [Int]) -> List<List<Link>> {
  rows = List.filled_by(needs.size, row => {
    var links = List<Link>()
    if needs[row] > 0 {
      for walk in catchments.of(row) {
        if supplies[walk.village] > 0 {
          links.push(Link { column: walk.village, metres: walk.metres })
        }
      }
    }

    links.shrink_to_fit()
    Row { links }
  })

  var solver = Solver { rows, columns: supplies.map(supply => Column { supply }) }
  for row, need in needs {
    var unmet = need
    while unmet > 0 { unmet -= solver.meet(row, unmet) }
  }

  solver.rows.map(row => row.links.filter(link => link.people > 0))
}

// Meets some of the need along the cheapest chains to columns with supply, and returns how much.
// It's Dijkstra's algorithm, which goes on for as long as each such column gets used up.
fn Solver.meet(edit self, start: Size, need: Int) -> Int {
  @search += 1
  @steps.clear()
  @reach_row(Place { row: u32(start), at: 0 }, 0)
  var passed = List<u32>(), met = 0
  loop {
    Step { cost, lead } = @steps.pop(is_cheaper) else panic("a need can't be met")
    match lead {
      :links_from(place) => @follow_links(place)
      :spare_column(column) | :full_column(column) => {
        if cost > @columns[column].cost { continue }
        if lead is :spare_column(_) {
          met += @move_along(start, column, need - met)
          if met == need or @columns[column].supply > 0 {
            for each in passed { @columns[each].price += cost - @columns[each].cost }
            return met
          }
        }

        passed.push(column)
        @pass_through(column)
      }
    }
  }
}

// Goes on to the rows that could give up some of this column.
fn Solver.pass_through(edit self, column: Size) {
  for i in 0..@columns[column].users.size {
    user = @columns[column].users[i]
    if @rows[user.row].search == @search { continue }
    saved = @rows[user.row].links[user.at].metres + @columns[column].price
    @reach_row(user, @columns[column].cost - saved)
  }
}

fn Solver.reach_row(edit self, by: Place, cost: Int) {
  edit row = @rows[by.row]
  (row.search, row.cost, row.gives_up) = (@search, cost, by.at)
  @follow_links(Place { row: by.row, at: 0 })
}

// The links beyond one to a column with supply cost at least as much, so they're left for later.
fn Solver.follow_links(edit self, from: Place) {
  row = @rows[from.row]
  for at in from.at..row.links.size {
    link = row.links[at]
    edit column = @columns[link.column]
    cost = row.cost + link.metres + column.price
    if column.search != @search or cost < column.cost {
      (column.search, column.cost, column.taken_by) =
        (@search, cost, Place { row: from.row, at: u32(at) })
      lead: Lead = if column.supply > 0 {
        :spare_column(link.column)
      } else {
        :full_column(link.column)
      }

      @steps.push(Step { cost, lead }, is_cheaper)
    }

    if column.supply > 0 and row.links.get(at + 1) is some(next) {
      rest = Place { row: from.row, at: u32(at + 1) }
      @steps.push(Step { cost: row.cost + next.metres, lead: :links_from(rest) }, is_cheaper)
      return
    }
  }
}

// Moves as many people as fit, up to `most`, along the chain that led to `end`. Returns how many.
fn Solver.move_along(edit self, start: Size, end: Size, most: Int) -> Int {
  var people = min(most, @columns[end].supply), chain: List<Place> = [@columns[end].taken_by]
  while chain.last() is some(taken) and taken.row != start {
    given_up = @rows[taken.row].links[@rows[taken.row].gives_up]
    people = min(people, given_up.people)
    chain.push(@columns[given_up.column].taken_by)
  }

  if people == 0 { return 0 }
  for taken in chain {
    @add_people(taken, people)
    if taken.row != start {
      @add_people(Place { row: taken.row, at: @rows[taken.row].gives_up }, -people)
    }
  }

  people
}

fn Solver.add_people(edit self, place: Place, change: Int) {
  edit link = @rows[place.row].links[place.at]
  edit column = @columns[link.column]
  if link.people == 0 { column.users.push(place) }
  link.people = u32(link.people + change)
  column.supply -= change
  if link.people == 0 { column.users.retain(user => user != place) }
}
