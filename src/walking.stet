// How long it takes to walk from one room to another, by the quickest chain of walkways.
import graph

pub const max_walkways = 5_000

pub type WalkSeconds = Int where 0 <= it <= 86_400

// A walkway takes as long in both directions, so it's stored once, under `key`.
pub data Walkway { seconds: WalkSeconds }

pub fn key(a: Str, b: Str) -> (Text, Text) {
  if a < b { (a, b) } else { (b, a) }
}

pub type Walks {
  nodes: Map<Text, Size>,  // Only the rooms that have a walkway.
  network: graph.Network,
  seconds: List<u32>,
  known: Map<Size, graph.ShortestPaths> = Map(),  // by starting node
}

pub fn Walks.new(walkways: [((Text, Text), Walkway)]) -> Walks {
  var nodes = Map<Text, Size>()
  edges = walkways.map((((a, b), _)) => (node_for(edit nodes, a), node_for(edit nodes, b)))
  network = graph.Network.undirected(nodes.size, edges) else panic("each end has a node")
  Walks { nodes, network, seconds: walkways.map(((_, walkway)) => u32(walkway.seconds)) }
}

fn node_for(edit nodes: Map<Text, Size>, room: Str) -> Int {
  next = nodes.size
  nodes.get_or_insert(room, next)
}

// Returns none if there's no way through. The first call for each `from` searches the whole map, so
// pass the room that many calls share there.
pub fn Walks.between(edit self, from: Str, to: Str) -> Duration? {
  if from == to { return 0s }

  (start, end) = (try @nodes.get(from), try @nodes.get(to))

  // allow(slow-guard): the list of starts has one item
  if not @known.has(start) { @known[start] = @network.shortest_paths([start], @seconds) }
  Duration.from_seconds(try @known[start].cost(end))
}

// The time to walk from `hall` to each of these rooms and back. One tour of them all is no longer.
pub fn Walks.round_trips(edit self, hall: Str, rooms: [Text]) -> Duration? {
  var total = 0s
  for room in Set.of(rooms) { total += (try @between(hall, room)) * 2 }
  total
}
