part of diary

// An entry that's wholly outside the period has no energy in it, so leaving it out changes no sum.
proof fn unlisted_shares_are_nothing(diary: Diary, spans: [Span], period: Period) {
  require diary.has_fair_shares(spans, period) and diary.has_leftover_shares(spans, period)
  require diary.has_no_negative_share() and are_orderly(diary.runs())
  require every load in diary.loads() {
    every span in spans { span.end <= load.end }
  }

  claim every entry in diary.entries {
    entry.watt_hours == 0 or period.seconds_shared_with(entry.run.period()) > 0
  }

  claim every entry in diary.still_on {
    entry.watt_hours == 0 or period.seconds_shared_with(entry.load.period()) > 0
  }
}

proof fn loads_span_no_gap(loads: [StillOn], spans: [Span]) {
  require are_in_order(spans) and every load in loads {
    seconds_read(spans, load.end) - seconds_read(spans, load.start) >= load.end - load.start
  }

  claim every load in loads { is_unbroken(spans, load.start, load.end) } by {
    full_count_is_unbroken(spans, load.start, load.end)
  }
}

// A labeled run fits its own pattern perfectly, so no other appliance can be clearly better.
proof fn labels_are_followed(diary: Diary, labeled: [Label]) {
  spec count = diary.entries.size
  spec owners = owners_of(diary.entries)

  require diary.patterns.covers(count)
  require naming.are_below(count, diary.appliances.map(appliance => appliance.examples))
  require are_rightly_named(diary.runs(), owners, diary.patterns, diary.appliances)
  require every label in labeled {
    labels.labeled_run(label.start, diary.runs()) is some(run)
      and any appliance in diary.appliances {
        unicode.name_key(appliance.name) == unicode.name_key(label.appliance)
          and appliance.examples.has(:labeled(run))
      }
  }

  claim every label in labeled {
    labels.labeled_run(label.start, diary.runs()) is some(run)
      and diary.has_no_other_name(run, label.appliance)
  }
}
