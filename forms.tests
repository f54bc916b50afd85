import ./helpers { messages }

data Air { oxygen: Int? = none, methane: Int? = none, airflow: Int? = none }

Air is Form {
  oxygen as required.between(195, 235)
  methane as optional.at_most(5)
  airflow as optional.at_least(1)
}

test "both ends of a range are inside it" {
  expect messages(Air { oxygen: each(195, 235), methane: 5, airflow: 1 }) == []
  expect messages(Air { oxygen: 194 }) == ["form.oxygen is 194, but must be at least 195"]
  expect messages(Air { oxygen: 236 }) == ["form.oxygen is 236, but must be at most 235"]
}

test "a side with no bound takes any number" {
  expect messages(Air { oxygen: 209, methane: Int.min_value(), airflow: Int.max_value() }) == []
}

test "only a required field has to be filled in" {
  expect messages(Air {}) == ["form.oxygen is missing"]
}

test "every unmet rule is listed, in the order of the fields" {
  expect find_faults(Air { methane: 6, airflow: 0 }, "air") == [
    Fault { field: "air.oxygen", problem: :missing },
    Fault { field: "air.methane", problem: :too_high(6, 5) },
    Fault { field: "air.airflow", problem: :too_low(0, 1) },
  ]
}

data Gauges { floor: Int?, ceiling: Int?, range: Int?, rising: Int?, falling: Int? }

Gauges is Form {
  floor as required.at_least(10)
  ceiling as required.at_most(50)
  range as optional.between(10, 50)
  rising as optional.at_least(10).at_most(50)
  falling as optional.at_most(50).at_least(10)
}

fn faulty_gauges(reading: Int?) -> List<Text> {
  gauges = Gauges {
    floor: reading,
    ceiling: reading,
    range: reading,
    rising: reading,
    falling: reading,
  }

  find_faults(gauges, "").map(fault => fault.field)
}

test "a bound doesn't change whether a field is required" {
  expect faulty_gauges(none) == [".floor", ".ceiling"]
}

test "a second bound keeps the first, in either order" {
  expect faulty_gauges(each(10, 50)) == []
  expect faulty_gauges(9) == [".floor", ".range", ".rising", ".falling"]
  expect faulty_gauges(51) == [".ceiling", ".range", ".rising", ".falling"]
}

data Vessel { top: Air? = none, bottom: Air? = none, depth: Int? = none }
Vessel is Form { top as required, bottom as optional }

test "a field that declares no rule is required" {
  expect messages(Vessel { top: Air { oxygen: 209 } }) == ["form.depth is missing"]
}

test "a section that's filled in follows its own rules, even if it's optional" {
  expect messages(Vessel { bottom: Air {}, depth: 3 })
    == ["form.top is missing", "form.bottom.oxygen is missing"]
}

type Shift = day | night

data Briefing {
  leader: Text,
  remarks: Text = "",
  is_understood: Bool,
  has_radio: Bool = false,
  shift: Shift?,
}

Briefing is Form { remarks as optional, has_radio as optional }

fn briefing() -> Briefing { Briefing { leader: "Ana", is_understood: true, shift: :day } }

test "optional text may be blank, and an optional box unticked" {
  expect messages(briefing()) == []
}

test "text that's only whitespace is missing" {
  leader = each("", " \t\n", "\u{a0}", "\u{200b}")
  expect messages(Briefing { ..briefing(), leader }) == ["form.leader is missing"]
}

// Unicode's categories Cc and Cf, written out so that they don't come from the code's own tables.
fn is_control_or_format(code: Int) -> Bool {
  code is 0..=0x1f | 0x7f..=0x9f | 0xad | 0x600..=0x605 | 0x61c | 0x6dd | 0x70f | 0x890 | 0x891
    or code is 0x8e2 | 0x180e | 0x200b..=0x200f | 0x202a..=0x202e | 0x2060..=0x2064
    or code is 0x2066..=0x206f | 0xfeff | 0xfff9..=0xfffb | 0x110bd | 0x110cd | 0x13430..=0x1343f
    or code is 0x1bca0..=0x1bca3 | 0x1d173..=0x1d17a | 0xe0001 | 0xe0020..=0xe007f
}

fn is_missing(text: Text) -> Bool { not find_faults(text, "").is_empty() }

test "the blank characters are just whitespace, and the control and format characters" {
  set_time_limit(120s)
  for code in 0..=0x10ffff {
    char = Char.of(u32(code)) else continue
    text = "{char}"
    expect is_missing(text) == (text.is_blank() or is_control_or_format(code))
  }
}

test "text is missing just if all of its characters are blank" (picks: List<u8>) {
  samples = [" ", "\u{0}", "\u{ad}", "\u{200e}", "\u{3000}", "\u{e0020}", "\u{5f20}", "A"]
  text = picks.map(pick => samples[pick % 8]).join("")
  expect is_missing(text) == picks.all(pick => pick % 8 < 6)
}

test "a required box has to be ticked, and a required choice made" {
  expect messages(Briefing { ..briefing(), is_understood: false, shift: none })
    == ["form.is_understood is missing", "form.shift is missing"]
}

data Survey { samples: List<Air> = [], toxic: List<Int> = [] }
Survey is Form { samples as required, toxic as optional.at_most(10) }

test "a required list can't be empty" { expect messages(Survey {}) == ["form.samples is missing"] }

test "each item of a list is checked, and is named by its position" {
  survey = Survey { samples: [Air { oxygen: 209 }, Air {}, Air { oxygen: 0 }], toxic: [11, 10, 12] }
  expect messages(survey) == [
    "form.samples[1].oxygen is missing",
    "form.samples[2].oxygen is 0, but must be at least 195",
    "form.toxic[0] is 11, but must be at most 10",
    "form.toxic[2] is 12, but must be at most 10",
  ]
}

data Grid { cells: List<List<Int?>>, crew: List<Text> }
Grid is Form { cells as required.at_most(10) }

test "items that are wrong in the same way are each listed once, in order" {
  expect messages(Grid { cells: [[11, 11], [], [none, 10, none]], crew: ["", "Ana", ""] }) == [
    "form.cells[0][0] is 11, but must be at most 10",
    "form.cells[0][1] is 11, but must be at most 10",
    "form.cells[1] is missing",
    "form.cells[2][0] is missing",
    "form.cells[2][2] is missing",
    "form.crew[0] is missing",
    "form.crew[2] is missing",
  ]
}

data Handover { signers: (Text, Text) }

test "the parts of a tuple are told apart by their positions" {
  expect messages(Handover { signers: ("", "") })
    == ["form.signers.0 is missing", "form.signers.1 is missing"]
}

data Entry { air: Air = Air {}, samples: List<Air> = [], depth: Int? = none, signer: Text = "" }

Entry is Form {
  air as required.for_starting_work()
  samples as required.for_starting_work()
  depth as optional.for_starting_work().at_most(30)
}

test "a rule for starting work covers all that's inside its field, and is checked by default" {
  entry = Entry { samples: [Air { oxygen: 0 }], depth: 31 }
  expect messages(entry) == [
    "form.air.oxygen is missing",
    "form.samples[0].oxygen is 0, but must be at least 195",
    "form.depth is 31, but must be at most 30",
    "form.signer is missing",
  ]

  expect messages(entry, starts_work: false) == ["form.signer is missing"]
}

data Entries { first: Entry?, others: List<(Entry, Text)> }

test "a rule for starting work can be at any depth, inside fields that are always checked" {
  entries = Entries { first: Entry {}, others: [(Entry {}, "Ana")] }
  expect messages(entries).size == 6
  expect messages(entries, starts_work: false)
    == ["form.first.signer is missing", "form.others[0].0.signer is missing"]
  expect messages(Entries { first: none, others: [] }, starts_work: false)
    == ["form.first is missing", "form.others is missing"]
}

data Round { air: Air = Air {}, samples: List<Air> = [], h2s: Int? = none, signer: Text = "" }

Round is Form {
  air as required.for_extending()
  samples as required.for_extending()
  h2s as optional.for_extending().at_most(10)
}

test "a rule for extending covers all that's inside its field, and is checked by default" {
  form: (Round?, Text) = (Round { samples: [Air { oxygen: 0 }], h2s: 11 }, "Ana")
  expect messages(form) == [
    "form.0.air.oxygen is missing",
    "form.0.samples[0].oxygen is 0, but must be at least 195",
    "form.0.h2s is 11, but must be at most 10",
    "form.0.signer is missing",
  ]

  expect messages(form, starts_work: false) == ["form.0.signer is missing"]
  expect find_faults_for(form, "form", Request { purpose: :extend }).size == 4
  expect find_faults_for(form, "form", Request { purpose: :start_work }).size == 1
}

data Samples { taken_at: Int? = none, retaken_at: List<Int> = [], count: Int? = none }

Samples is Form {
  taken_at as required.no_older_than(30).between(0, 1000)
  retaken_at as optional.no_older_than(0).for_starting_work()
  count as optional
}

fn messages_at(form: any Form, now: Int, suspended_at: Int? = none) -> List<Text> {
  request = Request { purpose: :start_work, now, suspended_at }
  find_faults_for(form, "form", request).map(fault => "{fault}")
}

test "a reading can be from the request's minute, or as old as its limit" {
  expect messages_at(Samples { taken_at: each(70, 100), count: each(0, 999) }, 100, 69) == []
  expect messages_at(Samples { taken_at: 69 }, 100) == ["form.taken_at is more than 30 minutes old"]
  expect messages_at(Samples { taken_at: 101 }, 100) == ["form.taken_at is in the future"]
  expect messages_at(Samples {}, 100, 90) == ["form.taken_at is missing"]
}

test "what's wrong with a reading's age comes after its bounds, and the suspension comes last" {
  expect messages_at(Samples { taken_at: 1001 }, 100, 1001) == [
    "form.taken_at is 1001, but must be at most 1000",
    "form.taken_at is in the future",
    "form.taken_at isn't later than the suspension",
  ]

  expect messages_at(Samples { taken_at: Int.min_value() }, Int.max_value(), 0) == [
    "form.taken_at is -9223372036854775808, but must be at least 0",
    "form.taken_at is more than 30 minutes old",
    "form.taken_at isn't later than the suspension",
  ]
}

test "an age applies to each item of a list, at any depth, and can be for starting work" {
  form: (Samples?, Text) = (Samples { taken_at: 100, retaken_at: [99, 100, 101] }, "Ana")
  expect messages_at(form, 100)
    == ["form.0.retaken_at[0] is more than 0 minutes old", "form.0.retaken_at[2] is in the future"]

  expect find_faults_for(form, "form", Request { purpose: :other, now: 100 }) == []
}

test "a form that's checked on its own has its ages left unchecked" {
  expect messages(Samples { taken_at: 0, retaken_at: [Int.min_value(), Int.max_value()] }) == []
}

// These are generic, since otherwise their rules would stop these tests from being built.
data Bounded<T: Owned> { entry: T }
Bounded<T: Form> is Form { entry as required.between(5, 5) }

data Backward<T: Owned> { entry: T }
Backward<T: Form> is Form { entry as required.between(235, 195) }

test "only numbers can have bounds" {
  expect check_rules<Bounded<List<Int?>>>()

  expect check_rules<Bounded<Text?>>() fails Refused {
    message: "`entry` has bounds, but isn't a number.",
    ..,
  }

  expect check_rules<Bounded<List<Bool>>>() fails Refused { .. }
  expect check_rules<Bounded<Air>>() fails Refused { .. }
}

test "bounds that no number could meet are refused" {
  expect check_rules<Backward<Int>>() fails Refused {
    message: "`entry` can't be between 235 and 195.",
    ..,
  }
}

// The compiler won't let these be made without a depth and a shift.
data Dive { depth: Int, shift: Shift, stops: Int = 0 }
Dive is Form { depth as required.at_most(30), stops as optional.at_most(3) }

test "a plain number or choice is usable if it has no default, or is optional" {
  expect messages(Dive { depth: 30, shift: :night }) == []
  expect messages(Dive { depth: 31, shift: :day, stops: 4 })
    == ["form.depth is 31, but must be at most 30", "form.stops is 4, but must be at most 3"]
}
