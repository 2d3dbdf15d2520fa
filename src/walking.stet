// How long it takes to walk from one room to another, by the quickest chain of walkways.
import graph
import server/store

pub const max_walkways = 5_000

pub type WalkSeconds = Int where 0 <= it <= 86_400

// A walkway takes as long in both directions, so it's stored once, under `key`.
pub data Walkway { seconds: WalkSeconds }

pub fn key(a: Str, b: Str) -> (Text, Text) {
  if a < b { (a, b) } else { (b, a) }
}

pub type Walkways = store.Table<(Text, Text), Walkway>

// `nodes` has only the rooms that have a walkway.
data Layout { nodes: Map<Text, Size>, network: graph.Network, seconds: List<u32> }

// This and `paths_from` are never none. Being optional lets a claim call them.
fn layout_of(walkways: Walkways) -> Layout? {
  rows = walkways.all().to_list()
  var nodes = Map<Text, Size>()
  edges = rows.map((((a, b), _)) => (node_for(edit nodes, a), node_for(edit nodes, b)))
  network = try graph.Network.undirected(nodes.size, edges)
  Layout { nodes, network, seconds: rows.map(((_, walkway)) => u32(walkway.seconds)) }
}

fn Layout.paths_from(self, start: Size) -> graph.ShortestPaths? {
  // allow(slow-guard): the list of starts has one item
  @network.shortest_paths([start], @seconds)
}

fn node_for(edit nodes: Map<Text, Size>, room: Str) -> Int {
  next = nodes.size
  nodes.get_or_insert(room, next)
}

// Whether this is the walk that a fresh search finds. That it's the quickest is only tested.
pub spec fn takes(walkways: Walkways, from: Str, to: Str, walk: Duration?) -> Bool {
  opaque
  if fresh_search(walkways, from, to) returns found { found == walk }
}

fn fresh_search(walkways: Walkways, from: Str, to: Str) -> Duration? {
  if from == to { return 0s }

  layout = try layout_of(walkways)
  (start, end) = (try layout.nodes.get(from), try layout.nodes.get(to))
  Duration.from_seconds(try (try layout.paths_from(start)).cost(end))
}

pub type Walks {
  pub readonly walkways: ProofOnly<Walkways>,
  layout: Layout,
  known: Map<Size, graph.ShortestPaths> = Map(),  // by starting node
}
  claim identical(layout_of(@walkways), some(@layout))
  claim every start, paths in @known { identical(@layout.paths_from(start), some(paths)) }
  claim every method { identical(@walkways, old @walkways) }

pub fn Walks.new(walkways: Walkways) -> Walks {
  claim identical(result.walkways, walkways)

  layout = layout_of(walkways) else panic("each end has a node")
  Walks { walkways: proof_only(walkways), layout }
}

// Returns none if there's no way through. The first call for each `from` searches the whole map, so
// pass the room that many calls share there.
pub fn Walks.between(edit self, from: Str, to: Str) -> Duration? {
  claim takes(@walkways, from, to, result)

  if from == to { return 0s }

  (start, end) = (try @layout.nodes.get(from), try @layout.nodes.get(to))
  if not @known.has(start) {
    @known[start] = @layout.paths_from(start) else panic("a search has a result")
  }

  Duration.from_seconds(try @known[start].cost(end))
}

pub fn Walks.to_each(edit self, from: Str, rooms: [Text]) -> List<Duration?> {
  claim result.size == rooms.size
  claim every i, walk in result { takes(@walkways, from, rooms[i], walk) }

  rooms.map(room => @between(from, room))
}

// The walk between `hall` and the farthest of these rooms.
pub fn Walks.longest_one_way(edit self, hall: Str, rooms: [Text]) -> Duration? {
  var longest = 0s
  for room in rooms { longest = max(longest, try @between(hall, room)) }
  longest
}

// The time to walk from `hall` to each of these rooms and back. One tour of them all is no longer.
pub fn Walks.round_trips(edit self, hall: Str, rooms: [Text]) -> Duration? {
  var total = 0s
  for room in Set.of(rooms) { total += (try @between(hall, room)) * 2 }
  total
}

// The time to bring something from each of these rooms to `hall`, for someone who starts in the
// farthest. That's one way from there, and a round trip to each of the others.
pub fn Walks.time_to_gather(edit self, hall: Str, rooms: [Text]) -> Duration? {
  (try @round_trips(hall, rooms)) - (try @longest_one_way(hall, rooms))
}
