// What the coordinator has decided. This is all that's kept from one run to the next.
import json { Json }
import ./difference { Subject }
import ./pattern { Counts, Topic }
import ./ruling { Ruling }

// The key of a page, and the two volunteers whose copies of it are compared, in order of name.
pub data Pairing { page: Text, first: Text, second: Text }

pub data Decisions {
  rulings: Map<Pairing, Map<Subject, Ruling>> = Map(),
  // The cases that each pattern had when it was acknowledged.
  acknowledged: Map<Topic, Counts> = Map(),
}

pub Decisions is Json { is_saved = true }

pub type Change =
  | settle(Pairing, Subject, Ruling)
  | reopen(Pairing, Subject)
  | acknowledge(Topic, Counts)
  | unacknowledge(Topic)

pub fn Decisions.ruling(self, pairing: Pairing, subject: Subject) -> Ruling? {
  (try @rulings.get(pairing)).get(subject)
}

pub fn Decisions.apply(edit self, change: Change) {
  // A change settles or reopens the one difference that it names, and no other. So
  // acknowledging a pattern settles nothing.
  claim every pairing: Pairing {
    every subject: Subject {
      @ruling(pairing, subject) == match change {
        :settle(at, named, ruling) if at == pairing and named == subject => some(ruling)
        :reopen(at, named) if at == pairing and named == subject => none
        else => (old self).ruling(pairing, subject)
      }
    }
  }

  match change {
    :settle(pairing, subject, ruling) => @rulings.get_or_insert(pairing, Map())[subject] = ruling
    :reopen(pairing, subject) => if edit @rulings.get(pairing) is some(page) {
      _ = page.swap_remove(subject)
    }
    :acknowledge(topic, counts) => @acknowledged[topic] = counts
    :unacknowledge(topic) => { _ = @acknowledged.swap_remove(topic) }
  }
}

test "decisions read back as they were saved" (changes: List<Change>) {
  var decisions = Decisions {}
  for change in changes { decisions.apply(change) }
  expect json.decode_saved<Decisions>(json.encode(decisions)) == decisions
}
