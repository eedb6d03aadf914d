// One cell as a volunteer typed it, and how it compares with the other volunteer's.
import unicode

pub const ditto_mark = "\""

pub type Kind = blank | unreadable | value

pub type Entry {
  pub readonly text: Text,
  // What's compared: the text without its differences of case and spacing.
  pub readonly key: Text,
  pub readonly kind: Kind,
  // A ditto's text, key and kind are its own, so one that stands for a mark covers no other cell.
  pub readonly is_ditto: Bool = false,
  // The top of a ditto's run, in its own copy.
  pub readonly stands_for: Frozen<Entry>? = none,
  // The other copy's entry in a row above that its typist skipped. It matches either, and is
  // otherwise taken for this one.
  pub readonly borrowed: Frozen<Entry>? = none,
}
  claim @kind is :unreadable or (@kind is :blank) == @key.is_empty()
  claim @is_ditto == (@kind is :value and says_ditto(@key))
  claim if not @is_ditto { @stands_for is none and @borrowed is none }
  claim if @stands_for is some(top) { top.kind is not :blank and not top.is_ditto }
  claim if @borrowed is some(skipped) { skipped.kind is not :blank and not skipped.is_ditto }

pub type Row = List<Entry>

// A row is typed without the blanks at its end.
pub fn is_blank(row: [Entry], column: Int) -> Bool { (row.get(column)?.kind else :blank) is :blank }

// Returns how many entries the longest row of these two copies has.
pub fn widest(first: [Row], second: [Row]) -> Size { max(longest(first), longest(second)) }

fn longest(rows: [Row]) -> Size { rows.map(row => row.size).max() else 0 }

pub fn padded(rows: [Row], width: Size) -> List<Row> {
  rows.map(row => row + List.filled(width - row.size, Entry.blank()))
}

pub fn Entry.new(typed: Str) -> Entry {
  claim if typed.has('?') { result.kind is :unreadable }
  claim if result.key is "[unreadable]" | "[illegible]" { result.kind is :unreadable }

  text = unicode.words(typed).join(" ")
  key = unicode.name_key(text)
  kind: Kind = if typed.has('?') or says_unreadable(key) {
    :unreadable
  } else if key.is_empty() {
    :blank
  } else {
    :value
  }

  Entry { text, key, kind, is_ditto: kind is :value and says_ditto(key) }
}

pub fn Entry.blank() -> Entry { Entry { text: "", key: "", kind: :blank } }

// A cell that nobody typed, since it couldn't be read.
pub fn Entry.unread() -> Entry { Entry { text: "?", key: "?", kind: :unreadable } }

pub fn Entry.is_written_out(self) -> Bool { @kind is not :blank and not @is_ditto }

// Returns this ditto as it reads below that entry.
pub fn Entry.under(self, above: Entry) -> Entry {
  require @is_ditto

  top = if above.is_written_out() { some(Frozen.of(above)) } else { above.stands_for }
  Entry { ..self, stands_for: top, borrowed: none }
}

// Returns this ditto as it reads below a row that its typist skipped, which has that entry.
pub fn Entry.borrowing(self, skipped: Entry) -> Entry {
  require @is_ditto and skipped.is_written_out()

  Entry { ..self, borrowed: Frozen.of(skipped) }
}

// Returns what a ditto stands for, or else the entry itself.
pub fn Entry.meaning(self) -> read Entry {
  if @borrowed is some(skipped) { skipped.value } else { @own_meaning() }
}

// The same, going by its own copy alone.
pub fn Entry.own_meaning(self) -> read Entry {
  if @stands_for is some(above) { above.value } else { self }
}

pub fn Entry.label(self) -> Text {
  if @is_ditto and not @meaning().is_ditto { "{@text} ({@meaning().text})" } else { @text }
}

fn says_ditto(key: Str) -> Bool { key == ditto_mark or key is "do" | "do." | "ditto" }

fn says_unreadable(key: Str) -> Bool { key.contains("unreadable") or key.contains("illegible") }

pub type Verdict = confirmed | empty | unreadable | different

// Lining up spends most of its time here.
pub inline fn compare(first: Entry, second: Entry) -> Verdict {
  claim (result is :confirmed) == are_confirmed(first, second)
  claim if is_ditto_match(first, second) { result is :confirmed | :empty }

  are_dittos = first.is_ditto and second.is_ditto
  own = compare_meanings(first.own_meaning(), second.own_meaning(), are_dittos)
  if own is :confirmed or not either_borrows(first, second) { return own }
  compare_meanings(first.meaning(), second.meaning(), are_dittos)
}

fn either_borrows(first: Entry, second: Entry) -> Bool {
  first.borrowed is not none or second.borrowed is not none
}

fn compare_meanings(ours: Entry, theirs: Entry, are_dittos: Bool) -> Verdict {
  if are_dittos {
    // They match even under two marks, but then there's no value to confirm.
    return if ours.kind is :unreadable and theirs.kind is :unreadable { :empty } else { :confirmed }
  }

  match (ours.kind, theirs.kind) {
    (:unreadable, _) | (_, :unreadable) => :unreadable
    (:blank, :blank) => :empty
    (:value, :value) if ours.key == theirs.key => :confirmed
    else => :different
  }
}

// Both entries are or stand for one readable value, or they're dittos that aren't both for marks.
pub spec fn are_confirmed(first: Entry, second: Entry) -> Bool {
  (ours, theirs) = (first.meaning(), second.meaning())
  if first.is_ditto and second.is_ditto {
    [ours.kind, theirs.kind, first.own_meaning().kind, second.own_meaning().kind].has(:value)
  } else {
    (ours.kind is :value and theirs.kind is :value and ours.key == theirs.key)
      or is_ditto_match(first, second)
  }
}

// They're two dittos, or a ditto and the readable value that it stands for.
pub spec fn is_ditto_match(first: Entry, second: Entry) -> Bool {
  (first.is_ditto and second.is_ditto) or is_ditto_for(first, second) or is_ditto_for(second, first)
}

spec fn is_ditto_for(ditto: Entry, spelled: Entry) -> Bool {
  is_same_value(ditto.stands_for, spelled) or is_same_value(ditto.borrowed, spelled)
}

spec fn is_same_value(above: Frozen<Entry>?, spelled: Entry) -> Bool {
  above is some(top) and top.kind is :value and spelled.kind is :value and top.key == spelled.key
}

pub proof fn a_question_mark_is_never_confirmed(marked: Str, other: Str) {
  require marked.has('?')
  claim compare(Entry(marked), Entry(other)) is not :confirmed
  claim compare(Entry(other), Entry(marked)) is not :confirmed
}

// Returns whether two entries could well be readings of the same writing: one is unreadable, both
// are dittos, or they start and end alike for at least half of their length.
pub fn resemble(first: Entry, second: Entry) -> Bool {
  (ours, theirs) = (first.meaning(), second.meaning())
  if ours.kind is :blank or theirs.kind is :blank { return false }
  if ours.kind is :unreadable or theirs.kind is :unreadable { return true }
  if first.is_ditto and second.is_ditto { return true }
  if either_borrows(first, second) and compare(first, second) is :confirmed { return true }

  (start, end) = common_ends(ours.key.bytes, theirs.key.bytes)
  2 * (start + end) >= max(ours.key.size, theirs.key.size)
}

// Returns how many items two lists share at their start, and how many of the rest at their end.
pub fn common_ends<T: Equal>(first: [T], second: [T]) -> (Size, Size) {
  claim result.0 + result.1 <= min(first.size, second.size)
  claim every at in 0..result.0 { first[at] == second[at] }
  claim every back in 1..=result.1 { first[first.size - back] == second[second.size - back] }

  shorter = min(first.size, second.size)
  var start: Size = 0, end: Size = 0
  while start < shorter and first[start] == second[start] { start += 1 }
  while start + end < shorter and first[first.size - 1 - end] == second[second.size - 1 - end] {
    end += 1
  }

  (start, end)
}

// How many pairs of entries got each verdict. Two blanks say nothing about agreement.
pub data Tally { confirmed: Size = 0, unreadable: Size = 0, different: Size = 0 }

pub fn Tally.count(edit self, first: Entry, second: Entry) {
  claim if first.kind is :unreadable or second.kind is :unreadable {
    @confirmed == old @confirmed and @unreadable == old @unreadable + 1
  }

  match compare(first, second) {
    :confirmed => @confirmed += 1
    :unreadable => @unreadable += 1
    :different => @different += 1
    :empty => {}
  }
}

pub fn Tally.add(edit self, other: Tally) {
  @confirmed += other.confirmed
  @unreadable += other.unreadable
  @different += other.different
}

pub fn Tally.total(self) -> Size { @confirmed + @unreadable + @different }

// The share that's confirmed, in thousandths. It's rounded down, so 1000 means every one.
pub fn Tally.agreement(self) -> Int? {
  if @total() == 0 { none } else { @confirmed * 1000 / @total() }
}
