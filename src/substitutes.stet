// The search for a substitute: an item that does the broken one's job, and the adapters that take
// its plug to the broken one's socket.
import ./fittings { Fitting, Intake, connects }

// The items to choose from. A *part* is a position in `fittings`.
pub type Stock {
  pub readonly fittings: List<Fitting> = [],
  parts_by_intake: Map<Intake, List<Size>> = Map(),
}

pub fn Stock.new(fittings: [Fitting]) -> Stock {
  var stock = Stock {}
  for part, fitting in fittings {
    stock.fittings.push(fitting)
    stock.parts_by_intake.get_or_insert(fitting.intake, []).push(part)
  }

  stock
}

// A part at the end of a chain. `previous` is the position of the link before it.
data Link { part: Size, previous: Size? }

// A chain that hasn't been tried yet. The fields are in the order in which chains are compared.
data Candidate { farthest: Duration = 0s, parts: Int = 0, total: Duration = 0s, link: Size = 0 }
Candidate is Ordered

// Returns the parts of a substitute in the order that they plug together, or none if there isn't
// one. `walk_to` says how far away a part is, or none if it can't be had.
//
// It chooses the substitute whose farthest part is nearest. Among those, it leans toward fewer
// parts, then less walking, then earlier parts. This is Dijkstra's search over types of plug.
pub fn Stock.nearest(self, wanted: Fitting, walk_to: fn(Size) -> Duration?) -> List<Size>? {
  var links = List<Link>(), candidates = Heap<Candidate>(), reached = Set<Str>()
  var intake = copy wanted.intake, previous: Size? = none, so_far = Candidate {}
  loop {
    if @parts_by_intake.get(intake) is some(parts) {
      for part in parts {
        walk = walk_to(part) else continue
        candidates.push(so_far.with_part(walk, links.size), (a, b) => a < b)
        links.push(Link { part, previous })
      }
    }

    loop {
      so_far = try candidates.pop((a, b) => a < b)
      if not reached.has(@fittings[links[so_far.link].part].plug) { break }
    }

    plug = @fittings[links[so_far.link].part].plug
    if plug == wanted.plug { return chain_to(links, so_far.link) }

    reached.add(plug)
    intake = :adapter(plug)
    previous = so_far.link
  }
}

fn Candidate.with_part(self, walk: Duration, link: Size) -> Candidate {
  Candidate { farthest: max(@farthest, walk), parts: @parts + 1, total: @total + walk, link }
}

fn chain_to(links: [Link], last: Size) -> List<Size> {
  var parts: List<Size> = [links[last].part], at = last
  while links[at].previous is some(previous) {
    at = previous
    parts.insert(0, links[at].part)
  }

  parts
}
