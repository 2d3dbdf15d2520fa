// The search for a substitute: an item that does the broken one's job, and the adapters that take
// its plug to the broken one's socket.
import ./fittings { Fitting, Intake, connects }

// The items to choose from. A *part* is a position in `fittings`.
pub type Stock {
  pub readonly fittings: List<Fitting> = [],
  by_intake_and_plug: Map<Intake, Map<Text, List<Size>>> = Map(),
}
  claim every intake, by_plug in @by_intake_and_plug {
    every _, parts in by_plug {
      every part in parts { part < @fittings.size and @fittings[part].intake == intake }
    }
  }

pub fn Stock.new(fittings: [Fitting]) -> Stock {
  claim result.fittings == fittings

  var stock = Stock {}
  for part, fitting in fittings {
    stock.fittings.push(fitting)
    edit by_plug = stock.by_intake_and_plug.get_or_insert(fitting.intake, Map())
    by_plug.get_or_insert(fitting.plug, []).push(part)
  }

  stock
}

// The parts with this intake that are worth trying next, in order. Of those that end in the same
// plug only the nearest is, and none is if the search has reached that plug already.
fn Stock.worth_trying(
  self,
  intake: Intake,
  reached: Set<Str>,
  walk_to: pure fn(Size) -> Duration?,
) -> List<Size> {
  claim every part in result { part < @fittings.size and @fittings[part].intake == intake }

  var nearest = List<Size>()
  by_plug = @by_intake_and_plug.get(intake) else return nearest
  for plug, parts in by_plug {
    if reached.has(plug) { continue }

    if parts.min_by(part => walk_to(part) else forever) is some(part) { nearest.push(part) }
  }

  nearest.sort()
  nearest
}

// A part at the end of a chain. `previous` is the position of the link before it.
data Link { part: Size, previous: Size? }

// A chain that hasn't been tried yet. The fields are in the order in which chains are compared.
data Candidate { farthest: Duration = 0s, parts: Int = 0, total: Duration = 0s, link: Size = 0 }
Candidate is Ordered

// Returns the parts of a substitute in the order that they plug together, or none if there isn't
// one. `walk_to` says how far away a part is, or none if it can't be had.
//
// It chooses the substitute whose farthest part is nearest. Among those, it leans toward fewer
// parts, then less walking, then earlier parts. This is Dijkstra's search over types of plug.
pub fn Stock.nearest(self, wanted: Fitting, walk_to: pure fn(Size) -> Duration?) -> List<Size>? {
  // **A substitute connects.**
  claim if result is some(parts) {
    leads_to(@fittings, parts, wanted.intake)
      and @fittings[parts[parts.size - 1]].plug == wanted.plug
  }

  // **It's made only of what can be had.**
  claim if result is some(parts) {
    every part in parts { walk_to(part) is not none }
  }

  // **No part is used twice.**
  claim if result is some(parts) { has_different_plugs(@fittings, parts) }

  var links = List<Link>(), candidates = Heap<Candidate>(), reached = Set<Str>()
  var intake = copy wanted.intake, previous: Size? = none, so_far = Candidate {}
  spec var extended: List<Size> = []
  loop {
    invariant is_trail(@fittings, links, wanted.intake)
    invariant may_follow(@fittings, links, previous, intake, wanted.intake)
    invariant builds_on(links, extended) and (previous is none or extended.has(previous else 0))
    invariant one_for_each_plug(@fittings, links, extended)
    invariant every at in extended { reached.has(@fittings[links[at].part].plug) }

    for part in @worth_trying(intake, reached, walk_to) {
      invariant is_trail(@fittings, links, wanted.intake)
      invariant every link in links { walk_to(link.part) is not none }
      invariant may_follow(@fittings, links, previous, intake, wanted.intake)
      invariant builds_on(links, extended)
      invariant one_for_each_plug(@fittings, links, extended)
      invariant every at in extended { reached.has(@fittings[links[at].part].plug) }

      walk = walk_to(part) else continue
      candidates.push(so_far.with_part(walk, links.size), (a, b) => a < b)
      links.push(Link { part, previous })
    }

    loop {
      so_far = try candidates.pop((a, b) => a < b)
      if not reached.has(@fittings[links[so_far.link].part].plug) { break }
    }

    plug = @fittings[links[so_far.link].part].plug
    spec extended = extended + [so_far.link]
    if plug == wanted.plug {
      return chain_to(
        links,
        so_far.link,
        proof_only(@fittings),
        proof_only(wanted.intake),
        proof_only(extended),
      )
    }

    reached.add(plug)
    intake = :adapter(plug)
    previous = so_far.link
  }
}

fn Candidate.with_part(self, walk: Duration, link: Size) -> Candidate {
  Candidate { farthest: max(@farthest, walk), parts: @parts + 1, total: @total + walk, link }
}

fn chain_to(
  links: [Link],
  last: Size,
  fittings: ProofOnly<List<Fitting>>,
  first: ProofOnly<Intake>,
  extended: ProofOnly<List<Size>>,
) -> List<Size> {
  proved require is_trail(fittings, links, first)
  proved require builds_on(links, extended) and extended.has(last)
  proved require one_for_each_plug(fittings, links, extended)
  claim has_different_plugs(fittings, result)
  claim leads_to(fittings, result, first) and result[result.size - 1] == links[last].part
  claim every part in result {
    any link in links { link.part == part }
  }

  var parts: List<Size> = [links[last].part], at = last
  while links[at].previous is some(previous) {
    invariant at < links.size and parts.size > 0 and parts[0] == links[at].part
    invariant every earlier in extended {
      earlier >= at
        or every part in parts { fittings[part].plug != fittings[links[earlier].part].plug }
    }

    at = previous
    parts.insert(0, links[at].part)
  }

  parts
}

// Each part after the first is an adapter whose socket takes the plug of the one before.
spec fn plug_together(fittings: [Fitting], parts: [Size]) -> Bool {
  (every part in parts { part < fittings.size }) and every i in 1..parts.size {
    fittings[parts[i]].intake is :adapter(socket) and socket == fittings[parts[i - 1]].plug
  }
}

spec fn leads_to(fittings: [Fitting], parts: [Size], first: Intake) -> Bool {
  parts.size > 0 and plug_together(fittings, parts) and fittings[parts[0]].intake == first
}

// Whether a part with this intake may come next after the link at `previous`.
spec fn may_follow(
  fittings: [Fitting],
  links: [Link],
  previous: Size?,
  intake: Intake,
  first: Intake,
) -> Bool {
  at = previous else return intake == first
  at < links.size
    and links[at].part < fittings.size
    and intake is :adapter(socket)
    and socket == fittings[links[at].part].plug
}

spec fn is_trail(fittings: [Fitting], links: [Link], first: Intake) -> Bool {
  every link in links {
    link.part < fittings.size
      and may_follow(fittings, links, link.previous, fittings[link.part].intake, first)
  }
}

spec fn has_different_plugs(fittings: [Fitting], parts: [Size]) -> Bool {
  (every part in parts { part < fittings.size }) and every j in 0..parts.size {
    every i in 0..j { fittings[parts[i]].plug != fittings[parts[j]].plug }
  }
}

// A link only follows an earlier one, whose position is in `extended`.
spec fn builds_on(links: [Link], extended: [Size]) -> Bool {
  every at, link in links {
    if link.previous is some(previous) { previous < at and extended.has(previous) }
  }
}

// No two of the links at these positions end in the same plug.
spec fn one_for_each_plug(fittings: [Fitting], links: [Link], positions: [Size]) -> Bool {
  (every at in positions { at < links.size and links[at].part < fittings.size })
    and every a in positions {
      every b in positions {
        a == b or fittings[links[a].part].plug != fittings[links[b].part].plug
      }
    }
}
