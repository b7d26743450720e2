// Plans a year of observing: for each made-up target, it finds the windows in which the sky is
// dark, the moon is out of the way, the telescope is open and the target is high. Then it books
// the telescope for as many of them as it can.

import cli
import skymask { Interval, Mask, Request, Schedule, Visit }
import time

import ./sky { day, hour, year }

// Plans a year of observing for made-up targets.
data Options {
  targets: Size = 3000,  // how many targets to make up
  minutes: u32 = 60,     // the shortest window that's worth having, and each exposure's length
  seed: Int = 1,         // picks the targets
}

Options is cli.Cli

data Plan { target: sky.Target, mask: Mask, windows: List<Interval> }

// The masks that all targets share.
data Site { dark: Mask, moonlit: Mask, closed: Mask }

// Targets are numbered from 1.
data Booking { target: Int, visit: Visit }

const shown_plans = 5
const slew_time = 120

// The timetable is in hours and minutes, so exposures start on whole minutes.
const start_step = 60

fn main() -> u8 {
  options = cli.read<Options>("demo") catch e { return cli.report(e) }

  // The mirror is recoated in the first two weeks of September.
  closed = Mask.from_intervals(year, [Interval { start: 243 * day, end: 257 * day }])
  site = Site { dark: sky.darkness(), moonlit: sky.moonlight(), closed }
  usable = site.dark.subtract(site.moonlit.merge(site.closed))

  plans = sky.made_up_targets(options.targets, options.seed).map(target => {
    mask = usable.intersect(sky.visibility(target))
    Plan { target, mask, windows: mask.windows(min_length: 60 * Int(options.minutes)) }
  })

  print_masks([("dark", site.dark), ("moonlit", site.moonlit), ("usable", usable)])
  print_plans(plans, options.minutes)
  if plans.find_where(plan => not plan.windows.is_empty()) is some(index) {
    Console.print("\nThe nights of target {index + 1}:")
    print_chart(site, plans[index].mask)
  }

  // A window is never empty, and nor is an exposure. The telescope may slew in twilight.
  length = max(60 * Int(options.minutes), 1)
  var requests = List<Request>()
  for plan in take plans {
    requests.push(Request { mask: plan.mask, length, setup: slew_time, step: start_step })
  }

  print_schedule(site.closed.complement().book(requests))
  0
}

fn print_masks(masks: [(Str, Mask)]) {
  Console.print("Mask      Hours   Bytes  (a plain bitmap takes {(year / 8).with_commas()})")
  for (name, mask) in masks {
    hours = column(mask.count() / hour, 7)
    Console.print("{name.pad_end(8)}{hours}{column(8 * mask.word_count(), 8)}")
  }
}

fn print_plans(plans: [Plan], minutes: Int) {
  observable = plans.count(plan => not plan.windows.is_empty()).with_commas()
  windows = plans.sum(plan => plan.windows.size).with_commas()
  bytes = plans.sum(plan => 8 * plan.mask.word_count()).with_commas()
  Console.print("\n{observable} of {plans.size.with_commas()} targets can be observed.")
  Console.print(
    "They have {windows} windows of {minutes} minutes or more, in {bytes} bytes of masks."
  )

  Console.print("\nTarget     RA   Dec  Hours  Windows  Longest")
  for index, plan in plans.first_items(shown_plans) {
    right_ascension = (plan.target.right_ascension.to_degrees() / 15.0).to_fixed(1).pad_start(6)
    declination = plan.target.declination.to_degrees().to_fixed(0).pad_start(5)
    hours = plan.windows.sum(window => window.length()) / hour
    longest = plan.windows.max_by(window => window.length()).map(window => describe(window))
    Console.print(
      "{column(index + 1, 6)}{right_ascension}h{declination}°{column(hours, 7)}"
        + "{column(plan.windows.size, 9)}  {longest else "-"}"
    )
  }
}

// Draws every fourth night as a column, from evening at the top to morning at the bottom.
fn print_chart(site: Site, observable: Mask) {
  nights = List.filled_by(91, i => 4 * i * day)
  var months = "      "
  for index, night in nights {
    date = date_of(night)
    if date.day <= 4 { months = months.pad_end(6 + index) + month_name(date) }
  }

  Console.print(months)
  for time_of_day in 18 * hour + hour / 2..30 * hour by hour / 2 {
    marks = nights.map(night => mark(site, observable, night + time_of_day))
    Console.print("{clock_time(time_of_day)} {marks.join("")}".trim_end())
  }

  Console.print("      █ observable   · target too low   ░ moonlit   x closed")
}

fn mark(site: Site, observable: Mask, second: Int) -> Text {
  if observable.has(second) { return "█" }
  if not site.dark.has(second) { return " " }
  if site.closed.has(second) { "x" } else if site.moonlit.has(second) { "░" } else { "·" }
}

// Counts the targets that were placed, and lists the night of the first.
fn print_schedule(schedule: Schedule) {
  placed = schedule.outcomes.count(outcome => outcome is :placed(_)).with_commas()
  Console.print("\n{placed} of {schedule.outcomes.size.with_commas()} targets were placed.")

  var bookings = List<Booking>()
  for index, outcome in schedule.outcomes {
    :placed(visits) = outcome else continue
    for visit in visits { bookings.push(Booking { target: index + 1, visit }) }
  }

  first = bookings.first() else return
  print_timetable(bookings, night_of(first.visit))
}

fn print_timetable(bookings: [Booking], night: Int) {
  Console.print("\n{heading_of(night)}:")
  Console.print("Target  Setup  Exposure")
  tonight = bookings.filter(booking => night_of(booking.visit) == night)
  for booking in tonight.sorted_by(booking => booking.visit.setup.start) {
    Visit { setup, exposure } = booking.visit
    Console.print(
      "{column(booking.target, 6)}  {clock_time(setup.start)}"
        + "  {clock_time(exposure.start)} to {clock_time(exposure.end)}"
    )
  }
}

// A night runs from noon to noon, and has the number of its evening's day, counted from 0.
fn night_of(visit: Visit) -> Int { (visit.exposure.start - day / 2).floor_div(day) }

// The year's first hours have no evening in it.
fn heading_of(night: Int) -> Text {
  if night < 0 { return "The morning of Jan 1" }
  date = date_of(night * day)
  "The night of {month_name(date)} {date.day}"
}

fn describe(window: Interval) -> Text {
  date = date_of(window.start)
  "{month_name(date)} {date.day}, {clock_time(window.start)} to {clock_time(window.end)}"
}

// Any year of 365 days would do, and 1970 is one.
fn date_of(second: Int) -> time.Date { time.date(Moment.from_seconds(second)) }

fn month_name(date: time.Date) -> Str { time.month_names[date.month - 1][..3] }

fn clock_time(second: Int) -> Text {
  "{(second % day / hour).zero_pad(2)}:{(second % hour / 60).zero_pad(2)}"
}

fn column(number: Int, width: Size) -> Text { number.with_commas().pad_start(width) }
