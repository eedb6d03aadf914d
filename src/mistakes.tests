// The mistakes that tests plant in a row. Each test draws those whose answer it can tell.
import ./difference { Side }

// The examples are for the row Hall,Ann,9, with the mistake in its second column.
pub type Mistake =
  | no_mistake
  | wrong_letter             // Hall,xnn,9
  | extra_letter             // Hall,Annx,9
  | other_value              // It's nothing like Ann.
  | forgotten                // Hall,,9
  | smudged                  // Hall,?nn,9
  | queried                  // Hall,Ann?,9
  | marked                   // Hall,?,9
  | both_marked              // The partner types the same.
  | both_marked_differently  // The partner types Hall,[illegible],9.
  | shifted                  // Hall,,Ann,9, if the row ends with a blank to make room.
  | ended_with_mark          // Hall,?
  | gave_up                  // Hall,[illegible]
  | both_gave_up             // The partner types the same.
  | line_unread              // [illegible]

// Makes the careless volunteer's part of the mistake.
pub fn Mistake.make(self, edit row: List<Text>, column: Size) {
  value = copy row[column]
  match self {
    :no_mistake => {}
    :wrong_letter => row[column] = "x" + value[1..]
    :extra_letter => row[column] = value + "x"
    :other_value => row[column] = "{value.size}{value[0]}"
    :forgotten => row[column] = ""
    :smudged => row[column] = "?" + value[1..]
    :queried => row[column] = value + "?"
    :marked | :both_marked | :both_marked_differently => row[column] = "?"
    :shifted => row.insert(column, row.remove(row.size - 1))
    :ended_with_mark => row = row[..column] + [Text("?")]
    :gave_up | :both_gave_up => row = row[..column] + [Text("[illegible]")]
    :line_unread => row = ["[illegible]"]
  }
}

// Makes the mistake in the two copies of a row.
pub fn Mistake.plant(self, edit rows: [List<Text>; 2], careless: Side, column: Size) {
  @make(edit rows[Int(careless)], column)
  edit partners = rows[Int(careless.other())]
  if self is :both_marked | :both_gave_up { @make(edit partners, column) }
  if self is :both_marked_differently { partners[column] = "[illegible]" }
}
