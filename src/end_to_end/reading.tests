// Reading the log, and refusing a bad one.
import server/scenarios { CommandResult, run_command, write_file }
import ../logs { january, local_time, sampled }
import ../main { refused, rows, whatran, with_tool }
import ./samples { evening }

test "columns are found by name, in a file or on standard input" with scenarios {
  log = "Volts, Watts ,Time\r\n230, 600,2027-01-08 21:00\r\n\r\n231,0,\"2027-01-08 21:10\""
  with_tool(() => {
    write_file("log.csv", log)
    expect rows(run_command("log.csv")).has("metered 100 Wh 100%")
    expect whatran(log) == run_command("log.csv")
  })
}

test "fractions of watts and seconds are accepted, and a starting surge is unexplained"
    with scenarios {
  start = january("04 07:00")
  readings = sampled(start, january("04 07:30"), 10, second => match second - start {
    300 => 819
    310..=1490 => 189
    else => 99
  })

  lines = readings.map(((second, watts)) => "230,{watts}.6,{local_time(second)}.5\r\n")
  log = "Volts,Watts,Time\r\n" + lines.join("")
  with_tool(() => {
    expect whatran(log) == CommandResult {
      stdout: """
        From Mon 2027-01-04 07:00 to Mon 2027-01-04 07:30

        Mon 2027-01-04
          07:05-07:25  unnamed 1  20 min  90 W  30 Wh

        Where the energy went
          unnamed 1    1 run  30 Wh   37%
          background          50 Wh   61%
          unexplained          2 Wh    2%
          metered             82 Wh  100%

        Unnamed patterns
          unnamed 1  about 90 W for 20 min

        """,
    }
  })
}

test "a bad log is refused, with its line" with scenarios {
  with_tool(() => {
    expect whatran(each("when,watts\n", "time,time,watts\n", "time,watts,watts\n"))
      == refused("-: line 1: the header should name the columns time and watts, once each")
    expect whatran("time,watts\n\n2027-01-08 21:00,-5\n")
      == refused("-: line 3: the watts should be a number from 0 to 10,000,000")
    expect whatran("time,watts\n2027-01-08 21:00,1,500\n")
      == refused("-: line 2: a row has a different number of cells than the header")
    expect whatran("time,watts\n\"2027\n") == refused("-: line 2: a quote isn't closed")
    expect whatran(each("", "time,watts\n2027-01-08 21:00,5\n"))
      == refused("the log needs two readings within --max-gap of each other")
  })
}

test "a damaged log gets a diary or a refusal" (position: u16, new_byte: u8?) with scenarios {
  var log = copy evening.bytes
  at = Int(position) % log.size
  if new_byte is some(byte) { log[at] = byte } else { log.truncate(at) }
  with_tool(() => {
    outcome = run_command("-", input: log)
    expect outcome.exit_code == if outcome.stdout.is_empty() { 1 } else { 0 }
  })
}
