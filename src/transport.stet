// Sends the most people to posts with the least walking, by the network simplex method. It isn't
// graph.Network.min_cost_flow, which needs a copy of every walk, and can't work in batches.
//
// The nodes are the villages, the posts and a root. People go from a village to a post, or to the
// root if they're left out, and the root fills the posts' empty places. Only the links of one
// spanning tree carry anyone. Each pivot brings in a link that lowers the cost, and drops another.
import random
import ./coverage { Catchments }
import ./roster { Roster }
import ./travel { Walk }

// Village v is node 1 + v, and the posts come after the villages. The root is nobody's child, so it
// also stands for no node in `first_child`, `next` and `previous`.
const root = 0

// A node's link to its parent.
data Link { parent: u32 = root, people: u32, cost: Int }

// Most villages are leaves, and moving a branch mustn't have to visit them. So a leaf village isn't
// listed among its parent's children, and no village's depth or potential is stored.
data Node { depth: u32 = 1, first_child: u32 = root, next: u32 = root, previous: u32 = root }

type Tree {
  links: List<Link>,
  nodes: List<Node>,
  potentials: List<Int>,  // on each link, a village's potential is a post's plus the cost
  first_post: Size,
  penalty: Int,  // the cost of leaving someone out, in metres
  effort: Int = 0,
}

// A link that the tree could bring in. Either end may be the root. `saving` is the fall in the
// total cost for each person who is sent along it.
data Shortcut { village: Size, post: Size, cost: Int, saving: Int }

pub type Transport { tree: Tree, scan: Scan }

// How many people go from each village to each site, where any do.
pub type Trips = Map<(Int, Int), Int>

// It's for the roster's posts, but starts afresh.
pub fn Transport.new(roster: Roster) -> Transport {
  // Taking the posts in the region's order would push people ahead in waves, and take far longer.
  var sites =
    List.filled_by(roster.capacities.size, site => site).filter(site => roster.has_post(site))
  var rng = random.new(0)
  rng.shuffle(edit sites)

  tree = Tree(roster.catchments, sites.map(site => roster.capacities[site]))
  Transport { tree, scan: Scan(roster.catchments, sites) }
}

// Returns it after about this much more effort, or none if it can't be improved.
pub fn Transport.improved(self, catchments: Catchments, effort: Int) -> Transport? {
  var next = copy self
  next.tree.pivot(try next.scan.find_shortcut(catchments, next.tree))
  while next.effort() - @effort() < effort
      and next.scan.find_shortcut(catchments, next.tree) is some(shortcut) {
    next.tree.pivot(shortcut)
  }

  next
}

// Roughly how many walks and nodes it has looked at.
fn Transport.effort(self) -> Int { @scan.effort + @tree.effort }

pub fn Transport.trips(self) -> Trips {
  var trips = Map<(Int, Int), Int>()
  for node, link in @tree.links {
    if link.parent == root or link.people == 0 { continue }
    (village, post) = (min(node, link.parent), max(node, link.parent))
    trips[(village - 1, @scan.sites[post - @tree.first_post])] = link.people
  }

  trips
}

// Starts with everyone left out. That costs more than any chain of walks could, so serving one more
// person always comes before saving walking.
fn Tree.new(catchments: Catchments, capacities: [Int]) -> Tree {
  penalty = capacities.size * catchments.limit + 1
  var links: List<Link> = [Link { people: 0, cost: 0 }]
  for village in catchments.region().villages {
    // With no penalty, a village where nobody lives is never linked to a post.
    cost = if village.population > 0 { penalty } else { 0 }
    links.push(Link { people: u32(village.population), cost })
  }

  first_post = links.size
  links.extend(capacities.map(capacity => Link { people: u32(capacity), cost: 0 }))
  var nodes = List.filled(links.size, Node {})
  nodes[root].depth = 0
  var tree = Tree { links, nodes, potentials: List.filled(nodes.size, 0), first_post, penalty }
  for post in first_post..tree.nodes.size { tree.list(post) }
  tree
}

fn Tree.is_post(self, node: Size) -> Bool { node >= @first_post }

fn Tree.is_village(self, node: Size) -> Bool { root < node < @first_post }

fn Tree.is_leaf_village(self, node: Size) -> Bool {
  @is_village(node) and @nodes[node].first_child == root
}

fn Tree.depth_of(self, node: Size) -> u32 {
  if @is_village(node) { @nodes[@links[node].parent].depth + 1 } else { @nodes[node].depth }
}

fn Tree.potential_of_village(self, village: Size) -> Int {
  @potentials[@links[village].parent] + @links[village].cost
}

// Goes round and round the walks from posts to villages, a block at a time.
type Scan {
  sites: List<Int>,
  walks: Int,
  block: Int,
  post: Size = 0,
  at: Size = 0,
  effort: Int = 0,
}

fn Scan.new(catchments: Catchments, sites: [Int]) -> Scan {
  walks = sites.sum(site => catchments.of(site).size)
  Scan { sites: copy sites, walks, block: walks.isqrt() }
}

// Returns the next walks from the current post, and moves on. The order of walks of the same length
// depends on the limits that other calls had, and mustn't change the answer. So they stay together.
fn Scan.next_walks(edit self, catchments: Catchments) -> [Walk] {
  walks = catchments.of(@sites[@post])
  start = @at
  var end = min(start + @block, walks.size)
  while end < walks.size and walks[end].metres == walks[end - 1].metres { end += 1 }
  (@post, @at) = if end < walks.size { (@post, end) } else { ((@post + 1) % @sites.size, 0) }
  walks[start..end]
}

// Returns the best shortcut in the next block that has any which saves something. Of those that
// save the same, it's one for the first village.
fn Scan.find_shortcut(edit self, catchments: Catchments, tree: Tree) -> Shortcut? {
  var best = Shortcut { village: root, post: root, cost: 0, saving: 0 }, seen = 0
  while seen < if best.saving > 0 { @block } else { @walks } {
    post = tree.first_post + @post
    walks = @next_walks(catchments)
    seen += walks.size
    potential = tree.potentials[post]
    if -potential > best.saving {
      best = Shortcut { village: root, post, cost: 0, saving: -potential }
    }

    for walk in walks {
      village = 1 + walk.village
      saving = tree.potential_of_village(village) - min(potential + walk.metres, tree.penalty)
      if saving < best.saving or (saving == best.saving and village >= best.village) { continue }
      best = if potential + walk.metres <= tree.penalty {
        Shortcut { village, post, cost: walk.metres, saving }
      } else {
        Shortcut { village, post: root, cost: tree.penalty, saving }
      }
    }
  }

  @effort += seen
  if best.saving > 0 { best } else { none }
}

// Sends as many people as possible round the cycle that the shortcut makes with the tree. Above
// each end, the links of that end's kind of node lose them, and the others gain them.
fn Tree.pivot(edit self, shortcut: Shortcut) {
  Shortcut { village, post, cost, saving } = shortcut
  top = @common_ancestor(village, post)

  // Of the links that run out first, the last on the way round from the top is dropped. Otherwise,
  // pivots that move nobody could go on forever.
  var people = u32.max_value(), dropped = root
  for end in [village, post] {
    var node = end
    while node != top {
      left = @links[node].people
      if @is_post(node) == @is_post(end) and (left < people or (left == people and @is_post(end))) {
        (people, dropped) = (left, node)
      }

      node = @links[node].parent
    }
  }

  for end in [village, post] {
    var node = end
    while node != top {
      if @is_post(node) == @is_post(end) {
        @links[node].people -= people
      } else {
        @links[node].people += people
      }

      node = @links[node].parent
    }
  }

  (end, other_end, change) = if @is_post(dropped) {
    (post, village, saving)
  } else {
    (village, post, -saving)
  }

  @rehang(end, Link { parent: u32(other_end), people, cost }, dropped)
  @shift_branch(end, change)
}

fn Tree.common_ancestor(self, first: Size, second: Size) -> Size {
  var a = first, b = second
  while a != b {
    if @depth_of(a) > @depth_of(b) { a = @links[a].parent } else { b = @links[b].parent }
  }

  a
}

// Cuts `dropped` from its parent, and hangs that branch by a new link from `end` instead. The links
// between `end` and `dropped` are turned upside down.
fn Tree.rehang(edit self, end: Size, new_link: Link, dropped: Size) {
  var node = end, link = new_link
  while link.parent != dropped {
    old_link = @links[node]
    if @is_leaf_village(node) {
      @links[node] = link
    } else {
      @unlist(node)
      if @is_leaf_village(old_link.parent) { @unlist(old_link.parent) }
      @links[node] = link
      if @is_leaf_village(link.parent) { @list(link.parent) }
      @list(node)
    }

    (node, link) = (old_link.parent, Link { ..old_link, parent: u32(node) })
  }
}

// Adds the node to its parent's children.
fn Tree.list(edit self, node: Size) {
  parent = @links[node].parent
  next = replace(edit @nodes[parent].first_child, u32(node))
  if next != root { @nodes[next].previous = u32(node) }
  (@nodes[node].next, @nodes[node].previous) = (next, root)
}

fn Tree.unlist(edit self, node: Size) {
  parent = @links[node].parent
  Node { next, previous, .. } = @nodes[node]
  if previous == root { @nodes[parent].first_child = next } else { @nodes[previous].next = next }
  if next != root { @nodes[next].previous = previous }
}

// Changes the potentials of the posts in a branch that has moved, and works out their depths again.
fn Tree.shift_branch(edit self, top: Size, change: Int) {
  var pending: List<u32> = [u32(top)]
  while pending.pop() is some(node) {
    @effort += 1
    if @is_post(node) {
      @potentials[node] += change
      @nodes[node].depth = @depth_of(@links[node].parent) + 1
    }

    var child = @nodes[node].first_child
    while child != root {
      pending.push(child)
      child = @nodes[child].next
    }
  }
}
