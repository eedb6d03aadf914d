// Draws original pages at random.
import random

// What a column has, from one row to the next.
type Column =
  | name  // No two people on a page have the same name, or the same age.
  | age
  | constant(Text)
  | by_person(List<Text>)
  | by_household(List<Text>)
  | mostly_by_household(List<Text>)

pub type Form { names: List<Text>, ages: List<Int>, columns: List<Column> }

const names: List<Text> = [
  "John", "Arthur", "Edward", "Hugh", "Reuben", "Susan", "Mary", "Clara", "Eliza",
]

const surnames: List<Text> = ["Turner", "Bunce", "Hall"]

// Neighbors often differ only in their names and ages. The last column is left for a shift.
pub const lookalikes = Form {
  names,
  ages: List.filled_by(20, at => at + 10),
  columns: [
    :by_household(surnames),
    :name,
    :by_person(["Head", "Son", "Son", "Daughter"]),
    :age,
    :by_person(["Scholar", "Scholar", "Miner", ""]),
    :constant("Kent"),
    :constant(""),
  ],
}

// After a name and an age, most entries repeat the one above, so they can be dittoed.
pub const repeats = Form {
  names: names[..8],
  ages: List.filled_by(60, at => at + 1),
  columns: [
    :name,
    :age,
    :mostly_by_household(surnames),
    :mostly_by_household(["Head", "Son", "Daur"]),
    :mostly_by_household(["M", "F"]),
    :mostly_by_household(["Scholar", "Miner", ""]),
    :mostly_by_household(["Kent", "Devon"]),
  ],
}

// Returns two or more rows.
pub fn drawn_page(form: Form, edit rng: random.Rng) -> List<List<Text>> {
  var people = copy form.names, ages = copy form.ages, rows = List<List<Text>>()
  rng.shuffle(edit people)
  rng.shuffle(edit ages)
  for at in 0..2 + rng.below(people.size - 1) {
    is_new_household = rng.below(4) == 0
    var row = List<Text>()
    for number, column in form.columns {
      row.push(match column {
        :name => people[at]
        :age => "{ages[at]}"
        :constant(text) => text
        :by_person(values) => one_of(values, edit rng)
        :by_household(values) if is_new_household => one_of(values, edit rng)
        :mostly_by_household(values) if is_new_household or rng.below(4) == 0 =>
          one_of(values, edit rng)
        :by_household(values) | :mostly_by_household(values) => if at == 0 {
          values[0]
        } else {
          rows[at - 1][number]
        }
      })
    }

    rows.push(row)
  }

  rows
}

fn one_of(values: [Text], edit rng: random.Rng) -> Text { values[rng.below(values.size)] }
