import server/scenarios { CommandResult, read_file, run_command }
import ./main { no_faults, refusal, town, with_tool }

test "each fault's option causes that fault alone" with scenarios {
  with_tool(() => {
    for (options, traffic) in [
      ("--repeats 100 --stalls 0", "messages: 4 sent, 0 lost, 4 repeated, 0 stalled"),
      ("--repeats 0 --stalls 100", " 0 lost, 0 repeated, "),
    ] {
      expect run_command("measure park --loss 0 --delay 0s {options}").stdout.contains(traffic)
    }
  })
}

test "the allowance is just what the options say, above the defaults too" with scenarios {
  // This map has 40,000 cells and 200 strips.
  map = ("p".repeat(200) + "\n").repeat(200)
  with_tool(() => {
    for (allowance, quartered) in [
      ("--memory 46400 --time 44000us", "0 for memory, 0 for time"),
      ("--memory 46399 --time 44000us", "1 for memory, 0 for time"),
      ("--memory 46400 --time 43999us", "0 for memory, 1 for time"),
    ] {
      expect run_command("measure --workers 1 {allowance} {no_faults}", input: map).stdout
        .contains("quartered: {quartered}")
    }
  })
}

// For a refusal that std/cli words, and not this program.
fn expect_refused_by_name(ran: CommandResult, option: Str) {
  expect ran.exit_code == 2 and ran.stdout == "" and ran.stderr.contains(option)
}

test "an option that's out of range is refused by name" with scenarios {
  with_tool(() => {
    for option in [
      "--workers=0", "--memory=32", "--time=83us", "--loss=100", "--repeats=101", "--stalls=-1",
      "--delay=-1s",
    ] {
      expect_refused_by_name(run_command("measure park {option}"), option.cut('=').0)
    }

    expect_refused_by_name(run_command("measure --loss 100", input: "pp\n"), "--loss")
  })
}

test "--min-tile takes a whole number from 1 to 1000000, and is in the help" with scenarios {
  with_tool(() => {
    for value in ["0", "-1", "2.5", "1000001", "99999999999999999999", "big"] {
      expect_refused_by_name(
        run_command("measure --min-tile {value}", input: "pp\np.\n"),
        "--min-tile",
      )
    }

    expect run_command("measure park --min-tile 1000000").exit_code == 0
    expect run_command("measure --help").stdout.contains("--min-tile N")
  })
}

test "a bad green list or least area is refused by name" with scenarios {
  with_tool(() => {
    for options in [
      "--green=",
      "--green=-1",
      "--green=43-41",
      "--min-area=-0.01 --green=1",
      "--min-area=0.001 --green=1",
      "--min-area=big --green=1",
    ] {
      expect_refused_by_name(run_command("measure district.asc {options}"), options.cut('=').0)
    }
  })
}

test "a symbol map refuses a raster's options" with scenarios {
  with_tool(() => {
    for option in ["--green", "--min-area", "--csv", "--labels"] {
      refused = refusal("{option} is only for a raster, whose first word is ncols (see --help)")
      expect run_command("measure park {option} 0") == refused
      expect run_command("measure {option} 0", input: "pp\n") == refused
    }
  })
}

test "an option that's given a value twice is refused, even if it's the same one" with scenarios {
  with_tool(() => {
    for (command, option) in [
      ("measure town.asc --green 10 --green 41", "--green"),
      ("measure --csv a --green 10 --csv b", "--csv"),
      ("measure park --seed 2 --seed=2", "--seed"),
      ("measure --delay=20ms park --delay 20ms", "--delay"),
      ("city --width 2 --height 1 --width 3", "--width"),
    ] {
      expect run_command(command, input: town) == refusal("{option} was given twice (see --help)")
    }

    expect read_file("a") is none and read_file("b") is none
  })
}

test "a flag may be repeated, since it has no value to lose" with scenarios {
  (command, flag) = each(("measure park", "--trace"), ("city --width 2 --height 1", "--raster"))
  with_tool(() => {
    expect run_command("{command} {flag} {flag}") == run_command("{command} {flag}")
  })
}
