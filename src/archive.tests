import file_details
import system { FakeDisk }
import tasks
import ./fixtures { header }
import ./ruling { Ruling }

const ada_file = "census/volunteers/ada.csv"
const ben_file = "census/volunteers/ben.csv"

fn small_archive() -> FakeDisk {
  var disk = FakeDisk.new()
  disk.files[ada_file] = concat([header, "p1,Hall,Ann,Wife\np1,Cole,Tom,Son\n"])
  disk.files[ben_file] = concat([header, "p1,Hull,Ann,Wife\np1,Cole,Tim,Son\n"])
  disk
}

with Fs, Disk, FileInfo, FileControl = small_archive()

fn Archive.rulings(self) -> List<Ruling?> { @report.page("p1").rulings }

fn Archive.settle(edit self, difference: Size) {
  page = @report.page("p1")
  @decide(:settle(page.pairing, page.bookmark(difference), :right(:first)))
}

test "new rows and removed files are noticed" {
  var archive = Archive.open("census")
  io.append_lines(ada_file, "p1,Cole,Sue,Aunt\n")
  archive.refresh()
  expect archive.report.page("p1").comparison.lines.size == 3

  io.remove(ben_file)
  archive.refresh()
  expect archive.report.ranked.is_empty() and archive.report.paired.waiting.size == 1
}

test "a damaged file is reported until it's gone, and the others are still compared" {
  io.save("census/volunteers/cy.csv", "shopping list\n")
  io.save("census/volunteers/~$ada.csv", "a lock\n")
  var archive = Archive.open("census")
  expect archive.report.problems() is [only] and only.starts_with("volunteers/cy.csv is left out")
  expect archive.rulings() == [none, none]

  io.remove("census/volunteers/cy.csv")
  archive.refresh()
  expect archive.report.problems().is_empty()
}

test "a volunteer's file that's a link to nothing is reported" {
  file_details.make_symlink("gone.csv", "census/volunteers/cy.csv")
  expect Archive.open("census").report.problems() is [only] and only.contains("cy.csv is left out")
}

test "a file that couldn't be read is tried again" {
  Fs.denied = [ben_file]
  var archive = Archive.open("census")
  expect archive.report.problems().size == 1

  Fs.denied = []
  archive.refresh()
  expect archive.report.problems().is_empty() and archive.report.ranked.size == 1
}

test "a decision that can't be saved isn't shown" {
  var archive = Archive.open("census")
  Fs.free_bytes = 0
  expect archive.settle(0) fails io.Error { reason: :full, .. }
  expect archive.rulings() == [none, none]
}

test "damaged decisions are never saved over" {
  var archive = Archive.open("census")
  io.make_folders("census/review")
  io.save("census/review/decisions.json", "oops")
  expect archive.settle(0) fails json.Error { .. }
  expect Archive.open("census") fails json.Error { .. }
  expect io.read_text("census/review/decisions.json") == "oops"
}

test "two coordinators who settle at once both keep their decisions" {
  var both: List<Archive> = [Archive.open("census"), Archive.open("census")]
  simulate(only: [], () => tasks.each(edit both, (at, archive) => archive.settle(at)))
  for edit archive in both {
    archive.refresh()
    expect archive.rulings() == [:right(:first), :right(:first)]
  }
}

test "a power cut loses no decision that was shown" {
  var archive = Archive.open("census")
  archive.settle(0)
  Disk.power_loss_after = each(0..12)
  archive.settle(1) catch _ {}
  Disk.restart(each(0..6))

  kept = Archive.open("census").rulings()
  for at, shown in archive.rulings() { expect shown is none or kept[at] == shown }
}

test "a practice list is saved under the volunteer's name" {
  var archive = Archive.open("census")
  archive.settle(0)
  archive.save_practice("ben")
  expect io.read_text("census/review/practice/ben.txt").contains(`you typed "Hull" for "Hall"`)
}

test "a practice list isn't saved over while the decisions are damaged" {
  var archive = Archive.open("census")
  archive.settle(0)
  archive.save_practice("ben")
  io.save("census/review/decisions.json", "oops")
  archive.refresh()
  expect archive.save_practice("ben") fails json.Error { .. }
  expect io.read_text("census/review/practice/ben.txt").contains("Hull")
}

fn saved_pair() -> List<Text> {
  ["status", "agreed"].map(name => io.read_text("census/review/{name}.csv"))
}

const agreed_header = "page,surname,name,relation,age,job,born,basis\n"
const held_back: List<Text> = ["page,status\np1,unfinished\n", agreed_header]

const written: List<Text> = [
  "page,status\np1,ready\n",
  "{agreed_header}p1,Hall,Ann,Wife,,,,settled\np1,Cole,Tom,Son,,,,settled\n",
]

// Both differences are settled, and only Ben's [end] is still to come.
fn nearly_ready() -> Archive {
  io.append_lines(ada_file, "p1,[end]\n")
  var archive = Archive.open("census")
  for difference in 0..2 { archive.settle(difference) }
  archive
}

test "a power cut leaves neither file half written, and loses no save that was reported" {
  var archive = nearly_ready(), is_saved = true
  archive.save_agreed()
  io.append_lines(ben_file, "p1,[end]\n")
  Disk.power_loss_after = each(0..24)
  archive.save_agreed() catch _ { is_saved = false }
  Disk.restart(each(0..6))

  for at, text in saved_pair() {
    expect text == written[at] or (text == held_back[at] and not is_saved)
  }
}

test "two coordinators who save at once, as a page is finished, leave files that go together" {
  var both: List<Archive> = [nearly_ready(), Archive.open("census")]
  simulate(only: [], () => tasks.each(edit both, (at, archive) => {
    if at == 1 { io.append_lines(ben_file, "p1,[end]\n") }
    archive.save_agreed()
  }))

  expect saved_pair() == written or saved_pair() == held_back
}

test "the agreed text isn't saved during another coordinator's turn" {
  var archive = nearly_ready()
  archive.save_agreed()
  io.append_lines(ben_file, "p1,[end]\n")
  _turn = io.lock("census/review/")
  expect archive.save_agreed() fails io.Error { reason: :busy, .. }
  expect saved_pair() == held_back
}
