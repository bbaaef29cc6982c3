// These tests run the real main on a simulated machine.
import server/scenarios { run_command }

fn with_game(scene: fn()) { scenarios.run(main, autostart: false, scene) }

fn transcript(input: Str) -> Text {
  result = run_command("--seed 1", input: input)
  expect result.exit_code == 0 and result.stderr == ""
  result.stdout
}

test "a day's report gives meter readings, money and complaints" with scenarios {
  with_game(() => {
    expect transcript("pump 0-6\nnext\n").contains("""
      === Day 1, mild ===
      Meters    pumped 48,000 gal, into storage 3,250
                homes 44,750, fires 0, flushed 0, unaccounted for 0
      """)
  })
}

test "a mistake is explained, and the game goes on" with scenarios {
  with_game(() => {
    expect transcript("dance\n\nfill 200\nfill 80").ends_with("""
      That isn't a command. Type `help` for the list.
      Write `fill PERCENT [when|before WEATHER]` to stop the pump at this level.
      Pump      7-12, filling to 80%
                That's up to 40,000 gal, and homes will want 44,750.

      """)
  })
}

test "nothing is read after quit" with scenarios {
  with_game(() => { expect not transcript("quit\nnext\n").contains("=== Day") })
}

test "a run of days stops when houses go dry" with scenarios {
  with_game(() => {
    // The first run stops for the warning. The pump then starts too late, but leaves day 4 enough.
    text = transcript("pump off\nnext 30\npump 12-24\nnext 30\n")
    expect text.contains("=== Day 3") and not text.contains("=== Day 4")
    expect text.cut_text("=== Day 3").1 is some(rest) and not rest.contains("Homes alone")
  })
}

test "a seed that isn't a number is refused" with scenarios {
  with_game(() => { expect run_command("--seed x").exit_code == 2 })
}

test "a main is laid, or the player is told why not" with scenarios {
  with_game(() => {
    expect transcript("lay union 4\nlay depot 6\nlay ferry 8\n").ends_with("""
      Depot needs a main first.
      The crew lays 6-inch pipe along Depot for $1,320. You have $2,680.
      That costs $3,960. You have $2,680.

      """)
  })
}

test "a superintendent who lets the town go dry is dismissed" with scenarios {
  with_game(() => {
    text = transcript("pump off\n" + "next\n".repeat(20))
    expect text.count("asks for the valve key back") == 1
    expect text.ends_with("To try this town again, use --seed 1.\n")
    expect not text.contains("=== Day 10")
  })
}

test "refusals, mistakes and questions leave the rest of the game as it was" with scenarios {
  with_game(() => {
    idle = "listen vista\nrepair vista\nflush vista\nlay union 4\ndance\n\nmap\nlook hill\nstatus\nhelp\n"
    (_, plain) = transcript("next 2\n").cut_text("=== Day 1")
    (_, delayed) = transcript(idle + "next 2\n").cut_text("=== Day 1")
    expect plain is not none and delayed == plain
  })
}
