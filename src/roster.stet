// Sorts the files in volunteers/ by their names, into those that are read and those that aren't.

const ending = ".csv"

pub data Roster {
  // The volunteer of each file that's read.
  volunteers: Map<Text, Text> = Map(),
  // Why each of the other files with a volunteer's name isn't.
  problems: List<Text> = [],
  // The files that aren't CSV.
  others: List<Text> = [],
}

pub fn Roster.new(names: [Text]) -> Roster {
  var roster = Roster {}
  for name in names {
    // Editors keep their locks and drafts under such names.
    if name.starts_with(".") or name.starts_with("~") { continue }

    volunteer = volunteer_of(name) else {
      roster.others.push(name)
      continue
    }

    if name.ends_with(ending) or names.count(other => volunteer_of(other) == volunteer) == 1 {
      roster.volunteers[name] = volunteer
    } else {
      roster.problems.push(
        "volunteers/{name} is left out: {volunteer} has several files, so only one named "
          + "{volunteer}{ending} is read"
      )
    }
  }

  roster
}

fn volunteer_of(name: Str) -> Str? {
  if name.lower_ascii().ends_with(ending) { name[..name.size - ending.size] } else { none }
}
