import ./game { Game }
import ./playing { enter }

test parse {
  ""                     => :next
  " \t"                  => :next
  "n"                    => :next
  "spend 2 0 1"          => :spend(Shares { instruments: 2, roads: 0, boats: 1, chest: 0 })
  "spend 1 2 3 4"        => :spend(Shares { instruments: 1, roads: 2, boats: 3, chest: 4 })
  "s 0 0 0 1000000"      => :spend(Shares { instruments: 0, roads: 0, boats: 0, chest: 1000000 })
  "Evacuate Ashgrove, c" => :warn(:evacuate, [:ashgrove, :cinderfold])
  "w e eel"              => :warn(:watch, [:eelhaven])
  "c a"                  => :warn(:calm, [:ashgrove])
  "calm all"             => :warn(:calm, [:ashgrove, :bellwater, :cinderfold, :dunmere, :eelhaven])
  "p c, Dun c"           => :pledge(true, [:cinderfold, :dunmere])
  "u a"                  => :pledge(false, [:ashgrove])
  "v d"                  => :visit([:dunmere])
  "ce"                   => :census
  "ch"                   => :chronicle
  "QUIT"                 => :resign
}

test "a mistake is named" {
  expect parse(each("dance", "q", "res", "nextt", "é", ",", " , ,")) fails :unknown_command
  expect parse(each("next week", "quit now")) fails :extra_words
  expect parse(
    each("spend", "spend 1 2", "spend 1 2 3 4 5", "spend 1 -2 3", "spend 1 2 3 x", "spend 1.5 1 1")
  ) fails :bad_shares
  expect parse(each("spend 1000001 1 1", "spend 1 1 99999999999999999999")) fails :huge_share
  expect parse("spend 1 1 1 1000001") fails :huge_share
  expect parse(each("spend 0 0 0", "spend 0 0 0 0")) fails :no_shares
  expect parse(each("evacuate", "evacuate a pompeii", "evacuate al")) fails :bad_villages
  expect parse(each("pledge", "pledge d x", "unpledge")) fails :bad_villages
}

const no_commas = "Write shares without commas, as in \"spend 1000 500 500\"."

test "a share with a comma in it is refused, and changes nothing" {
  line = each("spend 1,000 500 500", "spend 1,500 1 1", "spend 1,000,000 1 1", "spend 100,200,300")
  var game = Game(10)
  expect enter(edit game, line).starts_with("{no_commas} > spend")
  expect game == Game(10)
  expect enter(edit game, "look").contains(each("instruments 1 199", "roads 1 199", "boats 1 200"))
}

test "other commas still separate shares" {
  var game = Game(10)
  told = enter(edit game, each("spend 2,1,1", "spend 2, 1, 1", "spend 1000, 500, 500"))
  expect told.contains(each(" 299 depth", " 149 room", " 150 4 boats"))
}

test "a comma doesn't start a second command" {
  var game = Game(7)
  expect enter(edit game, "next; e a, c b").contains(
    "Ashgrove: evacuate. Bellwater: evacuate. Cinderfold: evacuate. Dunmere: calm. Eelhaven: calm."
  )
}

// What the line is taken to mean, or the complaint about it.
fn hearing_of(line: Str) -> Text { "{parse(line) catch mistake { return "{mistake.message}" }}" }

test "shares that are written as the game writes sums are never misread" (shares: Shares) {
  numbers: List<Int> = [shares.instruments, shares.roads, shares.boats, shares.chest]
  line = "spend {numbers.map(number => number.with_commas()).join(each(" ", ", "))}"
  expect hearing_of(line)
    == if numbers.all(number => number < 1000) { "{Command.spend(shares)}" } else { "{no_commas}" }
}

table Word   | text: Str  | ends_in_a_digit: Bool | starts_with_three: Bool {
  nothing    | ""         | false                 | false
  one        | "1"        | true                  | false
  two        | "00"       | true                  | false
  three      | "000"      | true                  | true
  huge       | "12345678" | true                  | true
  negative   | "-500"     | true                  | false
  two_then   | "50x0"     | true                  | false
  three_then | "500é"     | false                 | true
}

test "just a comma that could be inside a number is refused, and any other is a space" (
  words: List<(Word, Bool)>,
) {
  var line = each("spend ", "S,"), could_be_inside = false
  for at, (word, has_comma) in words {
    line.add("{word.text}{if has_comma { "," } else { " " }}")
    if has_comma and word.ends_in_a_digit and words.get(at + 1) is some((next, _)) {
      if next.starts_with_three { could_be_inside = true }
    }
  }

  expect (hearing_of(line) == no_commas) == could_be_inside
  expect could_be_inside or hearing_of(line) == hearing_of(line.replace(",", " "))
}
