// All that the screen shows, worked out from what the archive's files hold.
import ./agreement { Agreement }
import ./decisions { Decisions }
import ./hands { Hands }
import ./naming { Place }
import ./page { Page, Paired, Transcripts, pair_up }
import ./pattern { Pattern }
import ./ranking { Cause, RankedPage }
import ./readiness { Readiness }
import ./roster { Roster }

pub data Sources {
  roster: Roster = Roster {},
  transcripts: Transcripts = Map(),
  hands: Hands = Hands.new(),
  decided: Decisions = Decisions {},
  // Why each file that can't be read is left out, by its path in the folder.
  unreadable: Map<Text, Text> = Map(),
}

pub data Report {
  sources: Sources = Sources {},
  paired: Paired = Paired {},
  patterns: List<Pattern> = [],
  ranked: List<RankedPage> = [],
  agreement: Agreement = Agreement {},
  readiness: Readiness = Readiness {},
}

pub fn Report.updated(self, take sources: Sources) -> Report {
  claim identical(result.sources, old sources)
  claim every _, page in result.paired.pages { page.follows(result.sources.decided) }
  claim result.readiness.is_safe_for(result.paired)

  paired = pair_up(sources.transcripts, sources.decided, @paired)
  patterns = pattern.find_all(paired.pages, sources.hands)
  ranked = ranking.rank(paired.pages, patterns)
  sums = agreement.measure(paired.pages, sources.hands)
  statuses = Readiness(sources.transcripts, paired)
  Report { sources, paired, patterns, ranked, agreement: sums, readiness: statuses }
}

pub fn Report.page(self, key: Str) -> read Page { @paired.pages[key] }

pub fn Report.cause(self, place: Place) -> Cause {
  page = @ranked.first_where(ranked => ranked.key == place.page) else panic("every page is ranked")
  page.causes[place.difference]
}

pub fn Report.new_cases(self, found: Pattern) -> Int {
  found.new_cases(@sources.decided.acknowledged)
}

pub fn Report.problems(self) -> List<Text> {
  left_out = @sources.unreadable.map((file, reason) => "{file} is left out: {reason}")
  @sources.roster.problems + left_out + @paired.problems
}
