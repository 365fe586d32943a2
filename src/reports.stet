// What the crew can type.
import time
import unicode
import ./day { Name, When }
import ./mill { Work }
import ./units { Grams, Litres, parse_weight }

pub type Report =
  | done(work: Work, batch: Size, at: When?)  // With no time, it was done just now.
  | water(Litres)
  | spring(Litres)
  | lot(Arrival)
  | weigh(name: Text, grams: Grams)
  | variety(name: Text, variety: Name)
  | withdraw(name: Text)
  | restore(name: Text)
  | plan

pub data Arrival { name: Name, variety: Name, grams: Grams, picked: When }

pub const help = "Type pulped N, washed N or spread N (with HH:MM or YYYY-MM-DD HH:MM if it was "
  + "earlier), water LITRES, spring LITRES-AN-HOUR or plan. For a lot, type "
  + "lot NAME, VARIETY, KG, HH:MM (when it was picked, or YYYY-MM-DD HH:MM), weigh NAME KG, "
  + "variety NAME, VARIETY, withdraw NAME or restore NAME."

pub fn parse(line: Str) -> Report? {
  lowered = line.lower_ascii()
  words = lowered.words().list()
  match words {
    ["plan"] => :plan
    ["water", litres] => :water(try parse_litres(litres))
    ["spring", litres] => :spring(try parse_litres(litres))
    ["lot", ..] => :lot(try parse_arrival(after_first_word(line)))
    ["weigh", _, _, ..] => {
      (rest, kilos) = (after_first_word(line), words[words.size - 1])
      :weigh(rest[..rest.size - kilos.size].trim(), try parse_weight(kilos))
    }
    ["variety", ..] => parse_correction(after_first_word(line))
    ["withdraw", _, ..] => :withdraw(after_first_word(line))
    ["restore", _, ..] => :restore(after_first_word(line))
    [word, number] => :done(try parse_work(word), try parse_batch(number), none)
    [word, number, ..] => {
      :done(try parse_work(word), try parse_batch(number), try parse_when(words[2..]))
    }
    else => none
  }
}

// Names keep their case and their spaces, so they're read from the line as it was typed.
fn after_first_word(line: Str) -> Str {
  text = line.trim()
  text[text.bytes.find_where(byte => byte.is_space()) else text.size..].trim()
}

fn parse_arrival(text: Str) -> Arrival? {
  [name, variety, kilos, picked] = text.split(',').map(part => unicode.trim(part)) else return none
  Arrival {
    name: try Name.of(name),
    variety: try Name.of(variety),
    grams: try parse_weight(kilos),
    picked: try parse_when(picked.words().list()),
  }
}

// A name from the day's file may have commas of its own.
fn parse_correction(text: Str) -> Report? {
  (name, variety) = text.cut_last(',')
  if name.is_blank() { return none }
  :variety(name.trim(), try Name.of(unicode.trim(try variety)))
}

fn parse_when(words: [Str]) -> When? {
  match words {
    [clock] => :at(try time.TimeOfDay.parse(clock))
    [date, clock] => :on(try time.Date.parse(date), try time.TimeOfDay.parse(clock))
    else => none
  }
}

fn parse_litres(digits: Str) -> Litres? { Litres.of(try digits.parse_digits(10)) }
fn parse_work(word: Str) -> Work? { Work.all.first_where(work => work.confirmation == word) }

fn parse_batch(digits: Str) -> Size? {
  number = try Size.of(try digits.parse_digits(10))
  Size.of(number - 1)
}

expect parse("  Washed\t3 ") == :done(:wash, 2, none)

expect parse("pulped 1 14:40")
  == time.TimeOfDay.of(14, 40, 0).map(at => Report.done(:pulp, 0, When.at(at)))

expect parse("water 0") == :water(0) and parse("spring 45") == :spring(45)

expect parse(" Weigh Lot 7\t640.5 ") == :weigh("Lot 7", 640_500)
expect parse("WITHDRAW  Lot 7 ") == :withdraw("Lot 7") and parse("restore 7") == :restore("7")

expect parse(" VARIETY\tRidge, upper ,  Pink  Bourbon ")
  == :variety("Ridge, upper", "Pink  Bourbon")

expect parse("variety 7,a") == :variety("7", "a")

expect ["lot", "weigh", "variety", "withdraw", "restore"].all(word => help.contains("{word} NAME"))

test "a lot's name and variety keep their case and inner spaces" {
  :lot(arrival) = parse(" LOT\tTop  Field ,Pink Bourbon,  85.5 , 11:30 ") else panic("it's a lot")
  expect arrival.name == "Top  Field" and arrival.variety == "Pink Bourbon"
  expect arrival.grams == 85_500 and arrival.picked is :at(_)
}

test "anything else is no report" {
  expect parse(
    each(
      "pulped",
      "pulped 0",
      "pulped 1 24:00",
      "pulped 1 2027-01-06",
      "pulped 1 2027-02-30 14:40",
      "pulped 1 2027-01-06 14:40 x",
      "dried 1",
      "water -1",
      "water 1.5",
      "water 1000000001",
      "spring 5 6",
      "spread 99999999999999999999",
      "lot",
      "lot A, a, 1",
      "lot A, a, 1,",
      "lot A, a, 1, 11:30,",
      "lot A, a, 1,5, 11:30",
      "lot , a, 1, 11:30",
      "lot A, , 1, 11:30",
      "lot A\tB, a, 1, 11:30",
      "lot A, a, 0, 11:30",
      "lot A, a, 1, 2027-01-06",
      "weigh 640",
      "weigh Ridge",
      "weigh Ridge 0",
      "weigh Ridge 640 kg",
      "variety",
      "variety Gate Bourbon",
      "variety Gate, ",
      "variety Gate, Bourbon,",
      "variety , Bourbon",
      "variety, Gate, Bourbon",
      "variety Gate, Pink\tBourbon",
      "withdraw ",
      "restore",
    )
  ) is none
}
