import ./game { Game }
import ./playing { enter }

test parse {
  ""                     => :next
  " \t"                  => :next
  "n"                    => :next
  "spend 2 0 1"          => :spend(Shares { instruments: 2, roads: 0, boats: 1, chest: 0 })
  "spend 1 2 3 4"        => :spend(Shares { instruments: 1, roads: 2, boats: 3, chest: 4 })
  "s 0 0 0 1000000"      => :spend(Shares { instruments: 0, roads: 0, boats: 0, chest: 1000000 })
  "Evacuate Ashgrove, c" => :warn(:evacuate, [:ashgrove, :cinderfold])
  "w e eel"              => :warn(:watch, [:eelhaven])
  "c a"                  => :warn(:calm, [:ashgrove])
  "calm all"             => :warn(:calm, [:ashgrove, :bellwater, :cinderfold, :dunmere, :eelhaven])
  "p c, Dun c"           => :pledge(true, [:cinderfold, :dunmere])
  "u a"                  => :pledge(false, [:ashgrove])
  "v d"                  => :visit([:dunmere])
  "ce"                   => :census
  "ch"                   => :chronicle
  "QUIT"                 => :resign
}

test "a mistake is named" {
  expect parse(each("dance", "q", "res", "nextt", "é", ",", " , ,")) fails :unknown_command
  expect parse(each("next week", "quit now")) fails :extra_words
  expect parse(
    each("spend", "spend 1 2", "spend 1 2 3 4 5", "spend 1 -2 3", "spend 1 2 3 x", "spend 1.5 1 1")
  ) fails :bad_shares
  expect parse(each("spend 1000001 1 1", "spend 1 1 99999999999999999999")) fails :huge_share
  expect parse("spend 1 1 1 1000001") fails :huge_share
  expect parse(each("spend 0 0 0", "spend 0 0 0 0")) fails :no_shares
  expect parse(each("evacuate", "evacuate a pompeii", "evacuate al")) fails :bad_villages
  expect parse(each("pledge", "pledge d x", "unpledge")) fails :bad_villages
}

const no_commas = "Write shares without commas, as in \"spend 1000 500 500\"."

test "a share with a comma in it is refused, and changes nothing" {
  line = each("spend 1,000 500 500", "spend 1,500 1 1", "spend 1,000,000 1 1", "spend 100,200,300")
  var game = Game(10)
  expect enter(edit game, line).starts_with("{no_commas} > spend")
  expect game == Game(10)
  expect enter(edit game, "look").contains(each("instruments 1 199", "roads 1 199", "boats 1 200"))
}

test "other commas still separate shares" {
  var game = Game(10)
  told = enter(edit game, each("spend 2,1,1", "spend 2, 1, 1", "spend 1000, 500, 500"))
  expect told.contains(each(" 299 depth", " 149 room", " 150 4 boats"))
}
