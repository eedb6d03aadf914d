// The selection in a list that's reordered while someone is looking at it. It stays on its item,
// and only goes by position if that item has gone.

pub data Cursor<K: Equal> { key: K? = none, position: Size = 0 }

// `draw` gets the selected position, and returns the one that the user has moved to.
pub fn Cursor.follow(edit self, count: Size, key_at: fn(Size) -> K, draw: fn(Size) -> Size) {
  if not (@position < count and @key == key_at(@position)) {
    for at in 0..count {
      if @key == key_at(at) { @position = at }
    }
  }

  @position = draw(@position)
  @key = if @position < count { key_at(@position) } else { none }
}

test "the selection follows its item" {
  var cursor = Cursor { key: some(20), position: 1 }
  cursor.follow(3, at => [20, 30, 10][at], at => at)
  expect cursor == Cursor { key: some(20), position: 0 }

  cursor.follow(2, at => [30, 10][at], at => at)
  expect cursor == Cursor { key: some(30), position: 0 }
}
