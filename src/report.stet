// Writes a diary out for people to read.
import unicode
import ./diary { Diary, Entry, Owner, StillOnEntry, Total, totals }
import ./labels { Offer }
import ./naming { Verdict }
import ./patterns { Shape }
import ./printed_names { OwnLine }
import ./units { Period, Second, day, hour, minute }
import ./wall_clock { WallClock }

const date_format = "%a %F"

// With this many runs a day, something like a fridge would crowd out the rest.
const crowd = 10

// Something that's listed under its day.
type Item = run(read Entry) | still_on(StillOnEntry)

fn Item.start(self) -> Second {
  match self {
    :run(entry) => entry.run.start()
    :still_on(entry) => entry.load.start
  }
}

// Unless `lists_all`, a crowd of runs takes one line a day.
pub fn text(diary: Diary, clock: WallClock, lists_all: Bool) -> Text {
  var sections: List<Text> = [heading(diary)]
  entries = diary.current_entries()
  owners = totals(entries)
  crowds =
    owners.filter(total => is_crowd(total, diary) and not lists_all).map(total => total.owner)
  var items = entries.map(entry => Item.run(entry))
  items.append(diary.current_still_on().map(entry => Item.still_on(entry)))
  items.sort_by(item => item.start())
  if items.is_empty() { sections.push("No runs were found.\n") }
  for date, that_day in items.group_by(item => clock.format(date_format, item.start())) {
    sections.push(section(date, day_table(that_day, diary, clock, crowds)))
  }

  sections.push(section("Where the energy went", totals_table(owners, diary)))
  unnamed = unnamed_table(owners, entries, diary)
  if not unnamed.is_empty() { sections.push(section("Unnamed patterns", unnamed)) }

  caveats = caveat_lines(diary)
  if not caveats.is_empty() { sections.push(caveats) }
  sections.join("\n")
}

fn heading(diary: Diary) -> Text {
  (period, format) = (diary.written_period, "{date_format} %R")
  "From {period.start.format(format)} to {period.end.format(format)}\n"
}

fn is_crowd(total: Total, diary: Diary) -> Bool {
  metered_seconds = diary.period().seconds() - diary.unmetered_seconds
  total.runs * day >= crowd * max(metered_seconds, day)
}

fn section(title: Str, body: Str) -> Text {
  "{title}\n" + body.lines().map(line => "  {line}\n").join("")
}

fn day_table(items: [Item], diary: Diary, clock: WallClock, crowds: [Owner]) -> Text {
  var rows = List<List<Text>>(), folded = List<Entry>()
  for item in items {
    match item {
      :run(entry) if crowds.has(entry.owner) => folded.push(entry)
      else => rows.push(item.listing(diary).row(diary.period(), clock))
    }
  }

  for total in totals(folded) {
    count = total.runs.with_noun("run", "runs")
    rows.push(["on and off", diary.name(total.owner), count, "", watt_hours(total.watt_hours)])
  }

  unicode.format_table(rows, [:left, :left, :right, :right, :right])
}

// What the line for one item says.
data Listing { name: Text, period: Period, watts: Int, watt_hours: Int, notes: List<Text> = [] }

fn Item.listing(self, diary: Diary) -> Listing {
  match self {
    :run(entry) => Listing {
      name: diary.name(entry.owner),
      period: entry.run.period(),
      watts: entry.run.watts(),
      watt_hours: entry.watt_hours,
      notes: notes_on(entry),
    }
    :still_on(entry) => Listing {
      name: OwnLine.still_on.title,
      period: entry.load.period(),
      watts: entry.load.watts,
      watt_hours: entry.watt_hours,
    }
  }
}

fn notes_on(entry: Entry) -> List<Text> {
  var notes = List<Text>()
  if entry.run.bursts.size > 1 { notes.push("{entry.run.bursts.size} bursts") }
  if entry.is_labeled { notes.push("labeled") }
  notes
}

// Only the energy within the `counted` period is in its watt-hours.
fn Listing.row(take self, counted: Period, clock: WallClock) -> List<Text> {
  var notes = take @notes
  if counted.seconds_shared_with(@period) < @period.seconds() { notes.push("counted in part") }
  [
    times(@period, clock),
    take @name,
    duration(@period.seconds()),
    watts(@watts),
    watt_hours(@watt_hours),
    notes.join(", "),
  ]
}

// An end on a later day is marked, as in 23:30-01:00+1.
fn times(period: Period, clock: WallClock) -> Text {
  days = clock.reading(period.end).floor_div(day) - clock.reading(period.start).floor_div(day)
  mark = if days > 0 { "+{days}" } else { "" }
  "{clock.format("%R", period.start)}-{clock.format("%R", period.end)}{mark}"
}

fn totals_table(owners: [Total], diary: Diary) -> Text {
  var rows = owners.map(total => {
    total_row(diary.name(total.owner), total.runs.with_noun("run", "runs"), total.watt_hours, diary)
  })

  for line in OwnLine.all {
    if amount_of(line, diary) is some(amount) {
      rows.push(total_row(line.title, "", amount, diary))
    }
  }

  unicode.format_table(rows, [:left, :right, :right, :right])
}

// The watt-hours for one of the diary's own lines, or none if it's left out.
fn amount_of(line: OwnLine, diary: Diary) -> Int? {
  match line {
    :still_on => {
      listed = diary.current_still_on()
      if listed.is_empty() { none } else { listed.sum(entry => entry.watt_hours) }
    }
    :background => diary.background
    :unexplained => diary.unexplained
    :metered => diary.metered
  }
}

fn total_row(name: Str, count: Str, amount: Int, diary: Diary) -> List<Text> {
  share = amount.mul_div(100, diary.metered, :half_up).map(percent => "{percent}%")
  [name, count, watt_hours(amount), share else ""]
}

fn unnamed_table(owners: [Total], entries: [Entry], diary: Diary) -> Text {
  var reasons = Map<Owner, Set<Text>>()
  for entry in entries {
    edit known = reasons.get_or_insert(entry.owner, Set())
    if why_unnamed(entry.verdict, diary) is some(reason) { known.add(reason) }
  }

  var rows = List<List<Text>>()
  for total in owners {
    :unnamed(at) = total.owner else continue
    why = reasons.get(total.owner) else panic("an owner has a run")
    rows.push([
      diary.name(total.owner),
      description(diary.patterns.typical[at]),
      why.keys().join("; "),
    ])
  }

  unicode.format_table(rows, [])
}

fn description(shape: Shape) -> Text {
  spells = if shape.bursts > 1 { "in {shape.bursts} bursts over" } else { "for" }
  "about {watts(shape.watts)} {spells} {duration(shape.seconds_overall)}"
}

// What kept a run with this verdict from having a name, if an appliance did fit it.
fn why_unnamed(verdict: Verdict, diary: Diary) -> Text? {
  match verdict {
    :unknown => none
    :tied(rivals) => "fits {rivals.map(at => diary.appliances[at].name).join(" and ")} equally well"
    :disputed(for_pattern, for_run) => {
      (usual, closer) = (diary.appliances[for_pattern].name, diary.appliances[for_run].name)
      "fits {usual}, but has a run that's more like {closer}"
    }
    :named(at) => "fits {diary.appliances[at].name}, which was running at the time"
  }
}

fn caveat_lines(diary: Diary) -> Text {
  var lines = ""
  if diary.unpaired_steps > 0 {
    lines.add("{diary.unpaired_steps.with_noun("step", "steps")} had no partner.\n")
  }

  if diary.unmetered_seconds > 0 {
    lines.add("The log has no readings for {duration(diary.unmetered_seconds)} of this time.\n")
  }

  lines
}

// A line for each offer, which begins with the time to paste into a label.
pub fn offers_table(offers: [Offer], clock: WallClock) -> Text {
  rows = offers.map(offer => offer_row(offer, clock))
  unicode.format_table(rows, [:left, :right, :right])
}

fn offer_row(offer: Offer, clock: WallClock) -> List<Text> {
  period = offer.run.period()
  note = "starts at {clock.format("%T", period.start)}, but that would mean a larger run"
  [
    clock.in_full(offer.time),
    watts(offer.run.watts()),
    duration(period.seconds()),
    if offer.time == period.start { "" } else { note },
  ]
}

fn watts(amount: Int) -> Text { "{amount.with_commas()} W" }

fn watt_hours(amount: Int) -> Text { "{amount.with_commas()} Wh" }

fn duration(seconds: Int) -> Text {
  if seconds < minute { return "{seconds} s" }
  minutes = (seconds + minute / 2) / minute
  if minutes < 60 { "{minutes} min" } else { "{minutes / 60} h {(minutes % 60).zero_pad(2)} min" }
}

test duration {
  59           => "59 s"
  90           => "2 min"
  hour - 1     => "1 h 00 min"
  day + minute => "24 h 01 min"
}
