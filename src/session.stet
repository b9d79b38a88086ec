// Answers each of the player's lines with the text to print.
import ./annals
import ./commands { Command }
import ./game { Game }
import ./handbook
import ./news
import ./screens
import ./underground
import ./verdict
import ./villages { Village }
import ./visits

const not_in_a_rumble = "The mountain is quiet, and the budget comes first.\n"

pub fn opening(game: Game) -> Text {
  handbook.welcome(game.seed) + screens.current(game) + screens.prompt(game)
}

pub fn reply(edit game: Game, line: Str) -> Text {
  require not game.is_over()

  // The truth is told only once the term is over, and nothing else plays ahead to find it out.
  claim game.is_over() or closing never called
  claim never uses Game.revelation except [closing]
  claim never uses Game.new except [closing]
  claim never uses Game.advance except [obey, closing]

  // The command that was typed is carried out once, and no other is.
  claim before obey(_, obeyed) { commands.parse(line) returned obeyed }
  claim obey.calls.size == if commands.parse(line) fails _ { 0 } else { 1 }

  // A mistaken command changes nothing.
  claim if commands.parse(line) fails _ { game == old game }

  command = commands.parse(line) catch mistake {
    return "{mistake.message}\n{screens.prompt(game)}"
  }

  answer = obey(edit game, command)
  answer + if game.is_over() { closing(game) } else { screens.prompt(game) }
}

fn closing(game: Game) -> Text {
  volcano = game.revelation() else panic("the term is over")
  annals.write(game.chronicle, game.island)
    + underground.write(game.chronicle, volcano)
    + verdict.write(game)
}

fn obey(edit game: Game, command: Command) -> Text {
  // Only `next` takes a turn, and then just one.
  claim Game.advance.calls.size == if command is :next { 1 } else { 0 }
  claim command is :next
    or (game.island == (old game).island and game.chronicle == (old game).chronicle)
  claim command is :next | :resign or game.date == (old game).date

  // Asking changes nothing, and nor does a decision that's made out of turn.
  spec is_council = (old game).date.turn is :council
  claim match command {
    :spend(shares) => if is_council { game.shares == shares } else { game == old game }
    :warn(_, _) | :pledge(_, _) => not is_council or game == old game
    :look | :visit(_) | :census | :chronicle | :guide | :help => game == old game
    :next | :resign => true
  }

  // A warning goes to the villages that were named, and to no other.
  claim if command is :warn(warning, named) and not is_council {
    every village: Village {
      game.notice(village).warning
        == if named.has(village) { warning } else { (old game).notice(village).warning }
    }
  }

  // So does a pledge or its withdrawal, which leaves the warnings alone.
  claim if command is :pledge(is_offered, named) and not is_council {
    every village: Village {
      game.notice(village).warning == (old game).notice(village).warning
        and game.notice(village).is_pledged
          == if named.has(village) { is_offered } else { (old game).notice(village).is_pledged }
    }
  }

  claim command is :next | :pledge(_, _) or every village: Village {
    game.notice(village).is_pledged == (old game).notice(village).is_pledged
  }

  match command {
    :next => {
      already_told = game.chronicle.size
      game.advance()
      told = game.chronicle[already_told..].map(entry => news.tell(entry.event)).join("")
      if game.is_over() { told } else { told + screens.current(game) }
    }
    :spend(shares) => {
      if game.date.turn is not :council { return "This year's taxes are already spent.\n" }
      game.set_shares(shares)
      screens.budget(game)
    }
    :warn(warning, villages) => {
      if game.date.turn is :council { return not_in_a_rumble }
      for village in villages { game.set_warning(village, warning) }
      screens.warnings(game)
    }
    :pledge(is_offered, villages) => {
      if game.date.turn is :council { return not_in_a_rumble }
      for village in villages { game.set_pledge(village, is_offered) }
      screens.pledges(game)
    }
    :look => screens.current(game)
    :visit(villages) => villages.map(village => visits.visit(game.island, village)).join("")
    :census => annals.census(game.island)
    :chronicle => annals.write(game.chronicle, game.island)
    :guide => handbook.guide()
    :help => handbook.help
    :resign => {
      game.resign()
      ""
    }
  }
}
