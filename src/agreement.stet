// Adds up the agreement by column, by volunteer and by original hand.
import ./difference { Side }
import ./entry { Tally }
import ./hands { Hands }
import ./page { Page }

pub data Volunteer {
  pages: Size = 0,
  // Both of a page's volunteers share its agreement and its open differences. Neither is a charge.
  tally: Tally = Tally {},
  open: Size = 0,
  charged: Size = 0,
}

pub data Agreement {
  overall: Tally = Tally {},
  by_column: Map<Text, Tally> = Map(),
  by_hand: Map<Text, Tally> = Map(),
  by_volunteer: Map<Text, Volunteer> = Map(),
}

pub fn measure(pages: Map<Text, Page>, hands: Hands) -> Agreement {
  claim if every _, page in pages { page.rulings.all(ruling => ruling is none) } {
    every _, volunteer in result.by_volunteer { volunteer.charged == 0 }
  }

  var sums = Agreement {}
  for key, page in pages {
    sums.overall.add(page.comparison.tally())
    sums.by_hand.get_or_insert(hands.label(key), Tally {}).add(page.comparison.tally())
    for column, tally in page.comparison.tallies {
      if column < page.columns.size or tally.total() > 0 {
        sums.by_column.get_or_insert(page.column_name(column), Tally {}).add(tally)
      }
    }

    for side in Side.all {
      sums.by_volunteer.get_or_insert(page.volunteer(side), Volunteer {}).add(page, side)
    }
  }

  sums
}

fn Volunteer.add(edit self, page: Page, side: Side) {
  claim old @charged <= @charged <= old @charged + page.rulings.count(ruling => ruling is not none)

  @pages += 1
  @tally.add(page.comparison.tally())
  for at, ruling in page.rulings {
    invariant old @charged
      <= @charged
      <= old @charged + page.rulings[..at].count(done => done is not none)

    if ruling is none { @open += 1 }
    if page.is_charged(at, side) { @charged += 1 }
  }
}
