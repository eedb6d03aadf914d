// Says which pages are ready to be written to the agreed text, and what holds back the others.
import ./agreed
import ./page { Page, Paired, Transcripts }

pub type Status = one_copy | other_header | unfinished | open(Size) | extra_column | ready

pub fn Status.title(self) -> Text {
  match self {
    :one_copy => "one copy"
    :other_header => "other header"
    :unfinished => "unfinished"
    :open(count) => "{count} open"
    :extra_column => "extra column"
    :ready => "ready"
  }
}

pub data PageStatus { name: Text, status: Status }

pub data Readiness {
  columns: List<Text> = [],              // The archive's.
  pages: Map<Text, PageStatus> = Map(),  // All that anyone has typed, in the order of their keys.
}

pub fn Readiness.new(transcripts: Transcripts, paired: Paired) -> Readiness {
  claim result.is_safe_for(paired)

  columns = archive_columns(transcripts)
  var pages = Map<Text, PageStatus>()
  for key, typed in paired.typed {
    pages[key] = if paired.pages.get(key) is some(page) {
      PageStatus { name: page.name(), status: status_of(page, columns) }
    } else {
      // Two copies go uncompared only if their headers differ, and then one isn't the archive's.
      PageStatus {
        name: typed.name,
        status: if typed.copies == 1 { :one_copy } else { :other_header },
      }
    }
  }

  Readiness { columns, pages }
}

// A ready page has two finished copies with the archive's header, and no open difference.
pub spec fn Readiness.is_safe_for(self, paired: Paired) -> Bool {
  every key, listed in @pages {
    listed.status is not :ready or (paired.pages.get(key) is some(page) and is_done(page, @columns))
  }
}

spec fn is_done(page: Page, columns: [Text]) -> Bool {
  page.columns == columns
    and page.comparison.first.is_finished
    and page.comparison.second.is_finished
    and every ruling in page.rulings { ruling is not none }
}

// Returns the commonest header's columns, or on a tie the first volunteer's.
fn archive_columns(transcripts: Transcripts) -> List<Text> {
  headers = transcripts.keys()
    .sorted()
    .map(volunteer => transcripts[volunteer].columns)
    .filter(columns => not columns.is_empty())
  headers.max_by(columns => headers.count(other => other == columns)) else []
}

fn status_of(page: Page, columns: [Text]) -> Status {
  claim (result is :ready | :extra_column) == is_done(page, columns)

  if page.columns != columns { return :other_header }
  if not page.comparison.is_finished() { return :unfinished }
  if page.open_count() > 0 { return :open(page.open_count()) }
  if agreed.lines(page).any(line => line.has_extra_column()) { :extra_column } else { :ready }
}

pub fn Readiness.is_ready(self, key: Str) -> Bool { @pages[key].status is :ready }

pub fn Readiness.ready_count(self) -> Size { @pages.count((_, page) => page.status is :ready) }
