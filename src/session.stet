// Answers each of the player's lines with the text to print.
import ./annals
import ./commands { Command }
import ./game { Game }
import ./handbook
import ./news
import ./screens
import ./underground
import ./verdict
import ./visits

pub fn opening(game: Game) -> Text {
  handbook.welcome(game.seed) + screens.current(game) + screens.prompt(game)
}

pub fn reply(edit game: Game, line: Str) -> Text {
  require not game.is_over()

  command = commands.parse(line) catch mistake {
    return "{mistake.message}\n{screens.prompt(game)}"
  }

  answer = obey(edit game, command)
  answer + if game.is_over() { closing(game) } else { screens.prompt(game) }
}

fn closing(game: Game) -> Text {
  volcano = game.revelation() else panic("the term is over")
  annals.write(game.chronicle, game.island)
    + underground.write(game.chronicle, volcano)
    + verdict.write(game)
}

fn obey(edit game: Game, command: Command) -> Text {
  match command {
    :next => {
      already_told = game.chronicle.size
      game.advance()
      told = game.chronicle[already_told..].map(entry => news.tell(entry.event)).join("")
      if game.is_over() { told } else { told + screens.current(game) }
    }
    :spend(shares) => {
      if game.date.turn is not :council { return "This year's taxes are already spent.\n" }
      game.set_shares(shares)
      screens.budget(game)
    }
    :warn(warning, villages) => {
      if game.date.turn is :council {
        return "The mountain is quiet, and the budget comes first.\n"
      }

      for village in villages { game.set_warning(village, warning) }
      screens.warnings(game)
    }
    :look => screens.current(game)
    :visit(villages) => villages.map(village => visits.visit(game.island, village)).join("")
    :census => annals.census(game.island)
    :chronicle => annals.write(game.chronicle, game.island)
    :guide => handbook.guide()
    :help => screens.help
    :resign => {
      game.resign()
      ""
    }
  }
}
