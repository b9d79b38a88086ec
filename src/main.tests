// These tests run the real main on a simulated machine.
import server/scenarios { run_command }
import ./playing { squeezed }

fn with_program(scene: fn()) { scenarios.run(main, autostart: false, scene) }

// Returns what's printed for these lines of input, on an island whose first year has a rumble.
fn output_of(input: Str) -> Text {
  result = run_command("--seed 7", input: input)
  expect result.exit_code == 0 and result.stderr == ""
  result.stdout
}

test "the budget can be changed at the council, and the warnings in a rumble" with scenarios {
  with_program(() => {
    expect output_of("spend 0 0 1\n").contains("8 boats, to carry 166 a week")
    expect output_of("\nevacuate a c\n")
      .contains("Ashgrove: evacuate. Bellwater: calm. Cinderfold: evacuate.")
    expect output_of("evacuate all\n").contains("the budget comes first")
    expect output_of("\nspend 1 1 1\n").contains("already spent")
  })
}

test "a mistake doesn't use up the turn" with scenarios {
  with_program(() => {
    output = output_of("dance\nspend 0 0 0\n")
    expect output.contains("I don't know that command") and not output.contains("week 1")
  })
}

test "the end of the input is a resignation, and nothing is read after one" with scenarios {
  with_program(() => { expect output_of("\n") == output_of("\nresign\nhelp\n") })
}

test "the end of the input hides no debts" with scenarios {
  with_program(() => {
    output = run_command("--seed 10", input: "next\nevacuate all\npledge all\nnext\n").stdout
    expect output.contains("chest. You resigned owing 209 crowns.\n\n")
  })
}

test "a bad seed is refused" with scenarios {
  with_program(() => {
    expect run_command(each("--seed x", "--seed -1")).exit_code == 2
  })
}

test "a false alarm is reported, along with what it cost in trust" with scenarios {
  with_program(() => {
    output = output_of("\nevacuate dunmere\n\n")
    expect output.contains("Dunmere sends 33 people to the quay. The road is too full for 66 more.")
    expect output.contains("The boats take 33 people: Patience 33/50.")
    expect output.contains("The boats bring 33 people home, in 1 boatload.")
    expect output.contains("Dunmere     trust 60  \"Days in a queue of carts, and for nothing.\"")
  })
}

test "a village that queued doesn't say that it stayed put, once its order is lifted"
    with scenarios {
  with_program(() => {
    output = run_command("--seed 10", input: "\nevacuate ashgrove\n\ncalm ashgrove\n\n").stdout
    expect output.contains("The road is too full for 80 more.")
    expect output.contains("Days in a queue of carts") and not output.contains("We stayed put")
  })
}

test "the chronicle records who left and who came back, and accounts for everyone" with scenarios {
  with_program(() => {
    output = output_of("\nevacuate dunmere\nwatch a b\n\n")
    expect output.contains("""
      Year 1
        The mayor took office over 599 people.
        Spent 199 on instruments, 200 on roads and 200 on boats.
        The mountain rumbled in spring.
      """)
    expect output.contains("Week 1 (evacuate D, watch AB): 19 left Bellwater, 33 left Dunmere, 52")
    expect output.contains("  It came to nothing.\n  52 sailed home.\n")
    expect output.contains("  The island          607     0     0          0     0    607\n")
  })
}

test "the truth is told once, after the last chronicle" with scenarios {
  with_program(() => {
    parts = output_of("\n\nchronicle\n").split_text("=== The chronicle").list()
    expect parts.map(part => part.contains("What was really happening")) == [false, false, true]
  })
}

test "a silent mayor with another toll than the verdict's is told why" with scenarios {
  with_program(() => {
    output = squeezed(output_of("spend 1 0 0" + "\n".repeat(200)))
    expect output.contains("the mountain killed 277 people")
    expect output.contains(
      "shared the taxes equally and gave no warnings, it would have killed 281."
    )
  })
}

test "a random island can be played again by its number" with scenarios {
  with_program(() => {
    first = run_command("", input: "\n\n\n").stdout
    (_, some(rest)) = first.cut_text("VOLCANO: island ") else panic("the title has the number")
    expect run_command("--seed {rest.cut(' ').0}", input: "\n\n\n").stdout == first
  })
}

test "the handbook gives the mountain's real thresholds" with scenarios {
  with_program(() => {
    output = output_of("guide\n")
    expect output.contains("25 m a week") and output.contains("below 30")
  })
}

test "the help, the guide and the prompts cover the chest and pledges" with scenarios {
  with_program(() => {
    expect output_of("help\n")
      .contains(each("spend 2 1 1 1", "  pledge VILLAGES", "unpledge VILLAGES"))
    expect output_of("guide\n")
      .contains(each("OWED a crown a head", "THANKS you with up to 3 points"))
    expect output_of("").contains("BOATS [CHEST]")
      and output_of("\n").contains("pledge or unpledge VILLAGES")
  })
}
