// Adds up the agreement by column, by volunteer and by original hand.
import ./difference { Side }
import ./entry { Tally }
import ./hands { Hands }
import ./page { Page }

pub data Volunteer {
  pages: Size = 0,
  // Both of a page's volunteers share its agreement and its open differences. Neither is a charge.
  tally: Tally = Tally {},
  open: Size = 0,
  charged: Size = 0,
}

pub data Agreement {
  overall: Tally = Tally {},
  by_column: Map<Text, Tally> = Map(),
  by_hand: Map<Text, Tally> = Map(),
  by_volunteer: Map<Text, Volunteer> = Map(),
}

pub fn measure(pages: Map<Text, Page>, hands: Hands) -> Agreement {
  claim if every _, page in pages { page.rulings.all(ruling => ruling is none) } {
    every _, volunteer in result.by_volunteer { volunteer.charged == 0 }
  }

  // A volunteer's charges are those of their own side of each page, and no others.
  claim every name: Text {
    result.charged_to(name) == pages.values().sum(page => charges_to(name, page))
  }

  claim result.overall.confirmed <= pages.values().sum(page => page.comparison.matching_cells())

  var sums = Agreement {}
  spec var done = 0
  for key, page in pages {
    invariant done + _rest.size() == pages.size
    invariant sums.overall.confirmed
      <= pages.values()[..done].sum(added => added.comparison.matching_cells())
    invariant every name: Text {
      sums.charged_to(name) == pages.values()[..done].sum(added => charges_to(name, added))
    }

    spec done += 1
    sums.overall.add(page.comparison.tally())
    sums.by_hand.get_or_insert(hands.label(key), Tally {}).add(page.comparison.tally())
    for column, tally in page.comparison.tallies {
      if column < page.columns.size or tally.total() > 0 {
        sums.by_column.get_or_insert(page.column_name(column), Tally {}).add(tally)
      }
    }

    for side in Side.all { sums.add_to_volunteer(page, side) }
  }

  sums
}

fn Agreement.add_to_volunteer(edit self, page: Page, side: Side) {
  claim every name: Text {
    @charged_to(name)
      == (old self).charged_to(name)
        + if page.volunteer(side) == name { charges(page, side) } else { 0 }
  }

  @by_volunteer.get_or_insert(page.volunteer(side), Volunteer {}).add(page, side)
}

spec fn Agreement.charged_to(self, name: Text) -> Int { @by_volunteer.get(name)?.charged else 0 }

spec fn charges_to(name: Text, page: Page) -> Int {
  (if page.pairing.first == name { charges(page, :first) } else { 0 })
    + (if page.pairing.second == name { charges(page, :second) } else { 0 })
}

spec fn charges(page: Page, side: Side) -> Int {
  range_list(0, page.rulings.size).count(at => page.is_charged(at, side))
}

fn Volunteer.add(edit self, page: Page, side: Side) {
  claim old @charged <= @charged <= old @charged + page.rulings.count(ruling => ruling is not none)

  claim @charged == old @charged + charges(page, side)

  @pages += 1
  @tally.add(page.comparison.tally())
  for at, ruling in page.rulings {
    invariant old @charged
      <= @charged
      <= old @charged + page.rulings[..at].count(done => done is not none)

    invariant @charged
      == old @charged + range_list(0, at).count(done => page.is_charged(done, side))

    if ruling is none { @open += 1 }
    if page.is_charged(at, side) { @charged += 1 }
  }
}
