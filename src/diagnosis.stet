// Pass-or-fail measurements. A probe fails exactly when its route has a faulty edge, and any number
// of edges may be faulty.

import ./graph { Graph, Route }

pub data Probe { route: Route, passed: Bool }

// Each edge is in just one of these lists, by number and in order.
pub data Diagnosis {
  cleared: List<Size>,   // On a route that passed.
  culprits: List<Size>,  // The only edge that isn't cleared on some route that failed.
  suspects: List<Size>,  // On a route that failed, but neither cleared nor certain.
  untested: List<Size>,  // On no route.
}

// One probe failed, though all of its edges are on these others that passed, none of which could be
// left out. Probes are numbered by their positions.
pub data ProbeConflict { failed: Size, passed: List<Size> }

pub ProbeConflict is Shown {
  fn text(self) -> Text {
    "probe {@failed} failed, but probes {@passed} cleared all of its edges"
  }
}

// Whether the probe would go as it did if just these edges were faulty.
pub spec fn Probe.fits(self, faulty: Set<Size>) -> Bool {
  @passed == every edge in @route.edges { not faulty.has(edge) }
}

pub spec fn explains(faulty: Set<Size>, probes: [Probe]) -> Bool {
  every probe in probes { probe.fits(faulty) }
}

// The probes that the conflict names exist, and no choice of faulty edges fits them all.
pub spec fn ProbeConflict.is_real(self, probes: [Probe]) -> Bool {
  @failed < probes.size
    and (every number in @passed { number < probes.size })
    and every faulty: Set<Size> {
      not probes[@failed].fits(faulty) or any number in @passed { not probes[number].fits(faulty) }
    }
}

// Whether the edge is on the route of some probe that had this outcome.
pub spec fn is_on_route(edge: Size, probes: [Probe], passed: Bool) -> Bool {
  any probe in probes { probe.passed == passed and probe.route.edges.has(edge) }
}

// The probe failed, and of its edges, this is the only one that no probe has cleared.
pub spec fn blames(probe: Probe, edge: Size, probes: [Probe]) -> Bool {
  not probe.passed
    and probe.route.edges.has(edge)
    and every other in probe.route.edges { is_on_route(other, probes, true) == (other != edge) }
}

// Every failure can be put down to an edge that no probe has cleared. So the probes would all go as
// they did if all such edges were faulty.
pub spec fn can_all_be_true(probes: [Probe]) -> Bool {
  every probe in probes {
    probe.passed or any edge in probe.route.edges { not is_on_route(edge, probes, true) }
  }
}

// allow(slow-guard): this reads every route anyway.
pub fn Diagnosis.of(graph: Graph, probes: [Probe]) -> Diagnosis fails ProbeConflict {
  require probes.all(probe => graph.has_route(probe.route))
  claim if succeeds {
    every faulty: Set<Size> {
      if explains(faulty, probes) {
        (every edge in result.cleared { not faulty.has(edge) })
          and every edge in result.culprits { faulty.has(edge) }
      }
    }
  }

  claim if fails ProbeConflict(conflict) { conflict.is_real(probes) }
  claim if succeeds { can_all_be_true(probes) }

  // No edge is left out of the list that it belongs in.
  claim if succeeds {
    every edge in 0..graph.edges.size {
      is_cleared = is_on_route(edge, probes, true)
      is_on_failed_route = is_on_route(edge, probes, false)
      is_blamed = any probe in probes { blames(probe, edge, probes) }
      result.cleared.has(edge) == is_cleared
        and result.culprits.has(edge) == is_blamed
        and result.suspects.has(edge) == (is_on_failed_route and not is_cleared and not is_blamed)
        and result.untested.has(edge) == (not is_on_failed_route and not is_cleared)
    }
  }

  cleared = crossed_by(probes, true)
  on_failed_route = crossed_by(probes, false)
  culprits = find_culprits(probes, cleared)
  edges = List.filled_by(graph.edges.size, edge => Size(edge))
  Diagnosis {
    cleared: edges.filter(edge => cleared.has(edge)),
    culprits: edges.filter(edge => culprits.has(edge)),
    suspects: edges.filter(
      edge => on_failed_route.has(edge) and not cleared.has(edge) and not culprits.has(edge)
    ),
    untested: edges.filter(edge => not on_failed_route.has(edge) and not cleared.has(edge)),
  }
}

// The edges of the probes that have this outcome.
fn crossed_by(probes: [Probe], passed: Bool) -> Set<Size> {
  claim every edge: Size { result.has(edge) == is_on_route(edge, probes, passed) }

  var edges = Set<Size>()
  for probe in probes {
    if probe.passed == passed { edges.extend(probe.route.edges) }
  }

  edges
}

fn find_culprits(probes: [Probe], cleared: Set<Size>) -> Set<Size> fails ProbeConflict {
  proved require every edge: Size { cleared.has(edge) == is_on_route(edge, probes, true) }
  claim if succeeds { can_all_be_true(probes) }
  claim if succeeds {
    every edge: Size {
      result.has(edge) == any probe in probes { blames(probe, edge, probes) }
    }
  }

  claim if succeeds {
    every faulty: Set<Size> {
      if explains(faulty, probes) {
        every edge in result { faulty.has(edge) }
      }
    }
  }

  claim if fails ProbeConflict(conflict) { conflict.is_real(probes) }

  var culprits = Set<Size>()
  for number, probe in probes {
    invariant every edge: Size {
      culprits.has(edge) == any i in 0..number { blames(probes[i], edge, probes) }
    }

    if probe.passed { continue }
    edges = probe.route.edges
    first = edges.first_where(edge => not cleared.has(edge)) else fail conflict_with(probes, number)
    if edges.all(edge => edge == first or cleared.has(edge)) { culprits.add(first) }
  }

  culprits
}

// Names the passing probes that contradict a failed one, all of whose edges are cleared.
fn conflict_with(probes: [Probe], failed: Size) -> ProbeConflict {
  require failed < probes.size and not probes[failed].passed
  claim result.is_real(probes)

  passed = cover(probes, Set.of(probes[failed].route.edges))
  covered = crossed_by(passed.map(number => probes[number]), true)
  if not probes[failed].route.edges.all(edge => covered.has(edge)) {
    panic("every edge is cleared")
  }

  ProbeConflict { failed, passed }
}

// Starts with all the probes that passed, and drops each one that the rest can do without. It goes
// from the last, so that earlier probes are preferred.
fn cover(probes: [Probe], edges: Set<Size>) -> List<Size> {
  shared_edges = probes.map(probe => {
    if probe.passed { Set.of(probe.route.edges).intersection(edges) } else { Set<Size>() }
  })

  var probes_over = Map<Size, Int>(), needed = List<Size>()
  for crossed in shared_edges {
    for edge in crossed { probes_over.increment(edge) }
  }

  for number, crossed in reverse shared_edges {
    if crossed.any(edge => probes_over[edge] == 1) {
      needed.push(number)
    } else {
      for edge in crossed { probes_over[edge] -= 1 }
    }
  }

  needed.reversed()
}
