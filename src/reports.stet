// What the crew can type.
import time
import ./mill { Work }
import ./units { Litres }

pub type Report =
  | done(work: Work, batch: Size, at: time.TimeOfDay?)
  | water(Litres)
  | spring(Litres)
  | plan

pub const help = "Type pulped N, washed N or spread N (with HH:MM if it was earlier), "
  + "water LITRES, spring LITRES-AN-HOUR or plan."

pub fn parse(line: Str) -> Report? {
  lowered = line.lower_ascii()
  match lowered.words().list() {
    ["plan"] => :plan
    ["water", litres] => :water(try parse_litres(litres))
    ["spring", litres] => :spring(try parse_litres(litres))
    [word, number] => :done(try parse_work(word), try parse_batch(number), none)
    [word, number, clock] => {
      :done(try parse_work(word), try parse_batch(number), try time.TimeOfDay.parse(clock))
    }
    else => none
  }
}

fn parse_litres(digits: Str) -> Litres? { Litres.of(try digits.parse_digits(10)) }
fn parse_work(word: Str) -> Work? { Work.all.first_where(work => work.confirmation == word) }

fn parse_batch(digits: Str) -> Size? {
  number = try Size.of(try digits.parse_digits(10))
  Size.of(number - 1)
}

expect parse("  Washed\t3 ") == :done(:wash, 2, none)
expect parse("pulped 1 14:40") == :done(:pulp, 0, time.TimeOfDay.of(14, 40, 0))
expect parse("water 0") == :water(0) and parse("spring 45") == :spring(45)

test "anything else is no report" {
  expect parse(
    each(
      "pulped",
      "pulped 0",
      "pulped 1 24:00",
      "dried 1",
      "water -1",
      "water 1.5",
      "water 1000000001",
      "spring 5 6",
      "spread 99999999999999999999",
    )
  ) is none
}
