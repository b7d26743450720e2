import system { FakeEnv, FakeLog, FakeStdout }

fn output_of(arguments: List<Text>) -> Text {
  var stdout = FakeStdout.new()
  code = with Console = edit stdout, Log = FakeLog.new(), Env = FakeEnv { arguments } { main() }
  expect code == 0
  stdout.out.utf8_lossy()
}

test "it lists each target's windows, and draws the first target's nights" {
  lines = output_of(["--targets", "2"]).lines().map(line => copy line)
  expect lines.has("usable    1,706   4,912")
  expect lines.has("2 of 2 targets can be observed.")
  expect lines.has("     1  16.9h    2°    533      121  May 10, 21:58 to 05:01")
  expect lines.has("19:00                            ░·····░░░····░░░·████░░█████░░░█")
}

test "no night is twelve hours long, so there's nothing to draw or book" {
  output = output_of(["--targets", "2", "--minutes", "720"])
  expect output.contains("0 of 2 targets can be observed.")
  expect output.ends_with("     2  13.8h  -13°      0        0  -\n\n0 of 2 targets were placed.\n")
}

// The first exposure could start at 19:42:11, and waits for the whole minute.
test "it books the targets, and lists the first one's night in order of time" {
  timetable = """
    1,276 of 3,000 targets were placed.

    The night of Mar 2:
    Target  Setup  Exposure
       399  19:41  19:43 to 20:43
       400  21:15  21:17 to 22:17
       403  22:17  22:19 to 23:19
       405  23:19  23:21 to 00:21
       331  01:02  01:04 to 02:04
         1  02:28  02:30 to 03:30
    """
  expect output_of([]).ends_with("{timetable}\n")
}

test "the options choose the targets and the exposures' length" {
  timetable = """
    611 of 10,000 targets were placed.

    The night of Mar 2:
    Target  Setup  Exposure
       194  19:41  19:43 to 21:43
       217  21:43  21:45 to 23:45
         1  01:21  01:23 to 03:23
    """
  output = output_of(["--targets", "10000", "--minutes", "120", "--seed", "7"])
  expect output.ends_with("{timetable}\n")
}

test "a negative number of minutes is refused" {
  var log = FakeLog.new()
  env = FakeEnv { arguments: ["--minutes", "-1"] }
  code = with Console = FakeStdout.new(), Log = edit log, Env = env { main() }
  expect code == 2
  expect log.lines.any(line => line.contains("--minutes"))
}

test "no targets, and no minimum length, are still fine" {
  expect output_of(["--targets", "0"]).ends_with("0 of 0 targets were placed.\n")
  expect output_of(["--targets", "2", "--minutes", "0"]).contains("2 of 2 targets were placed.")
}

test "the year's first hours are the morning of January 1" {
  output = output_of(["--seed", "5", "--minutes", "1"])
  expect output.contains(
    "\nThe morning of Jan 1:\nTarget  Setup  Exposure\n     1  00:00  00:02 to 00:03\n"
  )
}

fn heading_over(second: Int) -> Text {
  exposure = Interval { start: second, end: second + 1 }
  visit = Visit { setup: Interval { start: second, end: second }, exposure }
  schedule = Schedule { outcomes: [:placed([visit])], free: Mask.empty(year) }
  var stdout = FakeStdout.new()
  with Console = edit stdout { print_schedule(schedule) }
  stdout.out.utf8_lossy().lines()[3]
}

// This walks through the calendar by itself, so it can only name days of the year that's planned.
test "each half of each day is headed by the latest noon of this year, if there's been one" {
  month_lengths = [31, 28, 31, 30, 31, 30, 31, 31, 30, 31, 30, 31]
  var heading = "The morning of Jan 1:", midnight = 0
  for month, name in "Jan Feb Mar Apr May Jun Jul Aug Sep Oct Nov Dec".words().list() {
    for date in 1..=month_lengths[month] {
      noon = midnight + day / 2
      for second in [midnight, noon - 1] { expect heading_over(second) == heading }
      heading = "The night of {name} {date}:"
      midnight += day
      for second in [noon, midnight - 1] { expect heading_over(second) == heading }
    }
  }

  expect midnight == year
}
