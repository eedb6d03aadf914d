// What the coordinator has decided. This is all that's kept from one run to the next.
import json { Json }
import ./bookmark { Bookmark, Moves, Snapshot }
import ./difference { Difference }
import ./entry { Entry }
import ./legacy
import ./naming { Spot, Subject }
import ./pattern { Counts, Topic }
import ./ruling { Ruling }

// The key of a page, and the two volunteers whose copies of it are compared, in order of name.
pub data Pairing { page: Text, first: Text, second: Text }

// A page's rulings, by how the page stood when they were made.
pub type PageRulings = Map<Snapshot, Map<Spot, Ruling>>

pub data Decisions {
  settled: Map<Pairing, PageRulings> = Map(),
  legacy: legacy.Rulings = Map(),
  // The cases that each pattern had when it was acknowledged.
  acknowledged: Map<Topic, Counts> = Map(),
}

pub Decisions is Json {
  is_saved = true
  legacy as "rulings"
}

pub type Change =
  | settle(Pairing, Bookmark, Ruling)
  | reopen(Pairing, Bookmark)
  | acknowledge(Topic, Counts)
  | unacknowledge(Topic)

pub fn Decisions.has_rulings(self, pairing: Pairing) -> Bool {
  (@settled.get(pairing) is some(page) and not page.is_empty())
    or (@legacy.get(pairing) is some(older) and not older.is_empty())
}

// Returns the ruling on each of a page's differences.
pub fn Decisions.rulings(
  self,
  pairing: Pairing,
  now: Snapshot,
  differences: [Difference],
) -> List<Ruling?> {
  claim result.size == differences.size
  claim every at, difference in differences { @shows(pairing, now, difference.spot, result[at]) }

  // This says the same, in a form that a caller's proof needn't look inside.
  claim @shows_each(pairing, now, differences, result)

  // Earlier versions saved readings that are dittos. None of those applies.
  claim every shown in result {
    if shown is some(:reading(text)) { not Entry(text).is_ditto }
  }

  found = if @settled.get(pairing) is some(page) {
    followed(page, now, differences)
  } else {
    List.filled(differences.size, List<Ruling>())
  }

  List.filled_by(differences.size, at => if found[at].is_empty() {
    legacy.trusted_ruling(@legacy, pairing, now, differences[at].spot)
  } else {
    agreed(found[at])
  })
}

pub spec fn Decisions.shows_each(
  self,
  pairing: Pairing,
  now: Snapshot,
  differences: [Difference],
  shown: [Ruling?],
) -> Bool {
  opaque
  shown.size == differences.size
    and every at, found in differences { @shows(pairing, now, found.spot, shown[at]) }
}

// A difference shows a ruling just if that's the only one that was made about it.
spec fn Decisions.shows(self, pairing: Pairing, now: Snapshot, spot: Spot, shown: Ruling?) -> Bool {
  if @settled.get(pairing) is some(page) and any made: Ruling { was_made(page, now, spot, made) } {
    every ruling: Ruling {
      (shown == ruling)
        == every made: Ruling { made == ruling or not was_made(page, now, spot, made) }
    }
  } else {
    shown == legacy.trusted_ruling(@legacy, pairing, now, spot)
  }
}

spec fn was_made(page: PageRulings, now: Snapshot, spot: Spot, ruling: Ruling) -> Bool {
  any then, made in page { is_among(made, Moves(then, now), spot, ruling) }
}

spec fn is_among(made: Map<Spot, Ruling>, moves: Moves, spot: Spot, ruling: Ruling) -> Bool {
  legacy.unless_ditto(ruling) is not none
    and any earlier, given in made { given == ruling and moves.lead(earlier, spot) }
}

// Returns all the rulings that were made about each difference.
fn followed(page: PageRulings, now: Snapshot, differences: [Difference]) -> List<List<Ruling>> {
  claim result.size == differences.size
  claim every at, difference in differences {
    every ruling: Ruling {
      result[at].has(ruling) == was_made(page, now, difference.spot, ruling)
    }
  }

  var found = List.filled(differences.size, List<Ruling>())
  for then, made in page {
    invariant every at, difference in differences {
      every ruling: Ruling {
        found[at].has(ruling) == any done, its in page {
          not _rest.has(done) and is_among(its, Moves(done, now), difference.spot, ruling)
        }
      }
    }

    moves = Moves(then, now)
    spec before = found
    for at, difference in differences {
      invariant every other in at..found.size { found[other] == before[other] }
      invariant every other in 0..at {
        every ruling: Ruling {
          found[other].has(ruling)
            == (before[other].has(ruling) or is_among(made, moves, differences[other].spot, ruling))
        }
      }

      found[at].append(leading_to(made, moves, difference.spot))
    }
  }

  found
}

fn leading_to(made: Map<Spot, Ruling>, moves: Moves, spot: Spot) -> List<Ruling> {
  claim every ruling: Ruling { result.has(ruling) == is_among(made, moves, spot, ruling) }

  made.filter_map((earlier, ruling) => if moves.lead(earlier, spot) {
    legacy.unless_ditto(ruling)
  } else {
    none
  })
}

// A ruling that was lost and made again may be found again too. If they disagree, neither stands.
fn agreed(rulings: [Ruling]) -> Ruling? {
  if rulings.all(ruling => ruling == rulings[0]) { rulings.first() } else { none }
}

spec fn Decisions.saved(self, pairing: Pairing, at: Bookmark) -> Ruling? {
  saved_on(try @settled.get(pairing), at)
}

spec fn saved_on(page: PageRulings, at: Bookmark) -> Ruling? {
  (try page.get(at.snapshot)).get(at.spot)
}

pub fn Decisions.apply(edit self, change: Change) {
  // A change settles or reopens the one difference that it names, and no other. So
  // acknowledging a pattern settles nothing.
  claim every pairing: Pairing {
    every other: Bookmark {
      @saved(pairing, other) == match change {
        :settle(at, named, ruling) if at == pairing and other == named => some(ruling)
        :settle(at, named, _) | :reopen(at, named) if at == pairing and other.leads_to(named) =>
          none
        else => (old self).saved(pairing, other)
      }
    }
  }

  claim every pairing: Pairing {
    every subject: Subject {
      legacy.saved_ruling(@legacy, pairing, subject) == match change {
        :settle(at, named, _) | :reopen(at, named)
          if at == pairing and named.spot.subject == subject => none
        else => legacy.saved_ruling(old @legacy, pairing, subject)
      }
    }
  }

  match change {
    :settle(pairing, named, ruling) => {
      @forget(pairing, named)
      edit page = @settled.get_or_insert(pairing, Map())
      page.get_or_insert(named.snapshot, Map())[named.spot] = ruling
    }
    :reopen(pairing, named) => @forget(pairing, named)
    :acknowledge(topic, counts) => @acknowledged[topic] = counts
    :unacknowledge(topic) => { _ = @acknowledged.swap_remove(topic) }
  }
}

// Removes the rulings on one difference, whenever they were made.
fn Decisions.forget(edit self, pairing: Pairing, named: Bookmark) {
  if edit @legacy.get(pairing) is some(page) { _ = page.swap_remove(named.spot.subject) }
  if @settled.get(pairing) is some(page) { @settled[pairing] = without(page, named) }
}

fn without(page: PageRulings, named: Bookmark) -> PageRulings {
  claim every other: Bookmark {
    saved_on(result, other) == if other.leads_to(named) { none } else { saved_on(page, other) }
  }

  var kept = PageRulings()
  for then, made in page {
    invariant every other: Bookmark {
      saved_on(kept, other)
        == if _rest.has(other.snapshot) or other.leads_to(named) {
          none
        } else {
          saved_on(page, other)
        }
    }

    moves = Moves(then, named.snapshot)
    var others = made
    others.retain((spot, _) => not moves.lead(spot, named.spot))
    if not others.is_empty() { kept[then] = others }
  }

  kept
}

test "decisions read back as they were saved" (changes: List<Change>) {
  var decisions = Decisions {}
  for change in changes { decisions.apply(change) }
  expect json.decode_saved<Decisions>(json.encode(decisions)) == decisions
}
