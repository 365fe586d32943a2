// What the crew can type.
import time
import ./mill { Work }
import ./units { Litres }

pub type Report = done(work: Work, batch: Size, at: When) | water(Litres) | spring(Litres) | plan

// When a task was done, by the farm's clocks.
pub type When = just_now | at(time.TimeOfDay) | on(time.Date, time.TimeOfDay)

pub const help = "Type pulped N, washed N or spread N (with HH:MM or YYYY-MM-DD HH:MM if it was "
  + "earlier), water LITRES, spring LITRES-AN-HOUR or plan."

pub fn parse(line: Str) -> Report? {
  lowered = line.lower_ascii()
  words = lowered.words().list()
  match words {
    ["plan"] => :plan
    ["water", litres] => :water(try parse_litres(litres))
    ["spring", litres] => :spring(try parse_litres(litres))
    [word, number, ..] => {
      :done(try parse_work(word), try parse_batch(number), try parse_when(words[2..]))
    }
    else => none
  }
}

fn parse_when(words: [Str]) -> When? {
  match words {
    [] => :just_now
    [clock] => :at(try time.TimeOfDay.parse(clock))
    [date, clock] => :on(try time.Date.parse(date), try time.TimeOfDay.parse(clock))
    else => none
  }
}

fn parse_litres(digits: Str) -> Litres? { Litres.of(try digits.parse_digits(10)) }
fn parse_work(word: Str) -> Work? { Work.all.first_where(work => work.confirmation == word) }

fn parse_batch(digits: Str) -> Size? {
  number = try Size.of(try digits.parse_digits(10))
  Size.of(number - 1)
}

expect parse("  Washed\t3 ") == :done(:wash, 2, :just_now)

expect parse("pulped 1 14:40")
  == time.TimeOfDay.of(14, 40, 0).map(at => Report.done(:pulp, 0, :at(at)))

expect parse("water 0") == :water(0) and parse("spring 45") == :spring(45)

test "anything else is no report" {
  expect parse(
    each(
      "pulped",
      "pulped 0",
      "pulped 1 24:00",
      "pulped 1 2027-01-06",
      "pulped 1 2027-02-30 14:40",
      "pulped 1 2027-01-06 14:40 x",
      "dried 1",
      "water -1",
      "water 1.5",
      "water 1000000001",
      "spring 5 6",
      "spread 99999999999999999999",
    )
  ) is none
}
