// These tests run the real main on a simulated machine.
import server/scenarios { CommandResult, read_file, run_command, write_file }

fn with_tool(scene: fn()) { scenarios.run(main, autostart: false, scene) }

fn refused(message: Str) -> CommandResult {
  CommandResult { exit_code: 1, stderr: "collar: {message}\n" }
}

const three_by_four = """
  Turk's head: 3 leads, 4 bights
  Handle 20 mm, band 24 mm, cord 6 mm
  8 passes, 8 crossings
  Cut about 0.8 m of cord, which allows for slack and two tails.

  Set two rings of 4 pins, 12.0 mm apart, with a pin every 15.7 mm.
  Hold the handle upright, and number the pins from left to right:
  T1 to T4 at the top, and B1 to B4 at the bottom. B1 is midway between T1 and T2.

  Make one end fast at T1. Each pass slants right by 1.5 pin spaces,
  and then goes round the outside of its pin. Count only cord that is already
  laid: "under 2" means under the next two strands that you meet.

  Pass 1  T1 to B2  free run
  Pass 2  B2 to T4  free run
  Pass 3  T4 to B1  free run
  Pass 4  B1 to T3  over 1
  Pass 5  T3 to B4  over 1
  Pass 6  B4 to T2  over 1, under 1
  Pass 7  T2 to B3  over 1, under 1
  Pass 8  B3 to T1  over 1, under 1

  The ends meet at T1. Pull the pins, work out the slack, and hide the ends.

  """

test "prints the whole sheet" with scenarios {
  with_tool(() => {
    expect run_command("-d 20 -w 24 -c 6 --leads 3 --bights 4")
      == CommandResult { stdout: three_by_four }
  })
}

test "chooses the counts from the measurements" with scenarios {
  with_tool(() => {
    printed = run_command("--diameter 32 --width 40 --cord 4").stdout
    expect printed.starts_with("Turk's head: 9 leads, 10 bights\n")
    expect run_command("-d 32 -w 40 -c 4 --leads 8").stdout.contains("B1 is straight below T1.")
  })
}

test "refuses a knot that's too tight, or needs several cords" with scenarios {
  with_tool(() => {
    expect run_command("-d 32 -w 10 -c 4")
      == refused("too tight: no braid of this cord fits. Try a thinner cord or a wider band")
    expect run_command("-d 32 -w 40 -c 4 --leads 9 --bights 11")
      == refused("too tight for this cord. Try other leads or bights, or a thinner cord")
    for count in ["--leads 20", "--bights 20"] {
      expect run_command("-d 32 -w 40 -c 4 {count}")
        == refused("too tight for this cord. Try other leads or bights, or a thinner cord")
    }

    expect run_command("-d 32 -w 40 -c 4 --leads 6 --bights 9")
      == refused("the leads and bights share a factor of 3, so that knot takes 3 cords, not one")
  })
}

test "refuses a knot whose strands can't lie side by side" with scenarios {
  options = each(
    "-d 32 -w 40 -c 4 --leads 11 --bights 2",  // 44 mm of cord across a 40 mm band
    "-d 32 -w 40 -c 4 --leads 3 --bights 16",  // 128 mm of cord in a turn of 113 mm
    "-d 32 -w 11 -c 4",
  )
  with_tool(() => {
    outcome = run_command(options)
    expect outcome.exit_code == 1 and outcome.stderr.starts_with("collar: too tight")
  })
}

test "a bad number is a mistake in the options" with scenarios {
  mistake = each(
    "-c 0",
    "-c -4",
    "-c nan",
    "-c 4mm",
    "-c 0.0001",
    "-d 100001",
    "-w 1e99",
    "--leads 2",
    "--bights 1",
    "--leads 3.5",
    "--bights 99999999999999999999",
    "--plies 0",
    "--plies -2",
    "--plies 2.5",
    "--plies two",
    "--plies Most",
    "--plies=",
    "--plies",
    "--have -1",
    "--have 1.8999",
    "--have 100000.001",
    "--have 2m",
    "--have nan",
    "--have=",
    "--have",
  )
  with_tool(() => {
    outcome = run_command("-d 32 -w 40 -c 4 {mistake}")
    expect outcome.exit_code == 2 and outcome.stdout == ""
  })
}

test "saves the picture, and prints the same sheet" with scenarios {
  with_tool(() => {
    expect run_command("-d 20 -w 24 -c 6 --leads 3 --bights 4 --svg knot.svg")
      == CommandResult { stdout: three_by_four }
    svg = read_file("knot.svg") else panic("the picture wasn't saved")
    expect svg.starts_with("<svg") and svg.contains("3 leads, 4 bights")
  })
}

test "a refused design saves nothing" with scenarios {
  with_tool(() => {
    expect run_command("-d 32 -w 10 -c 4 --svg knot.svg").exit_code == 1
    expect read_file("knot.svg") is none
  })
}

test "an old picture outlives a refused design, and is replaced by one that fits" with scenarios {
  with_tool(() => {
    write_file("knot.svg", "last year's")
    expect run_command("-d 32 -w 10 -c 4 --svg knot.svg").exit_code == 1
    expect read_file("knot.svg") == "last year's"
    expect run_command("-d 32 -w 40 -c 4 --svg knot.svg").exit_code == 0
    expect read_file("knot.svg") is some(svg) and svg.starts_with("<svg")
  })
}

test "reports a picture that can't be saved" with scenarios {
  with_tool(() => {
    expect run_command("-d 32 -w 40 -c 4 --svg nowhere/knot.svg") == CommandResult {
      exit_code: 3,
      stderr: "collar: \"nowhere/knot.svg\": no such file or folder\n",
    }
  })
}

test "prints the sheet for a doubled knot" with scenarios {
  printed = """
    Turk's head: 5 leads, 6 bights, 2 plies
    Handle 32 mm, band 40 mm, cord 4 mm
    12 passes, 24 crossings
    Cut about 2.0 m of cord, which allows for slack and two tails.

    Set two rings of 6 pins, 28.0 mm apart, with a pin every 16.8 mm.
    Hold the handle upright, and number the pins from left to right:
    T1 to T6 at the top, and B1 to B6 at the bottom. B1 is midway between T1 and T2.

    Make one end fast at T1. Each pass slants right by 2.5 pin spaces,
    and then goes round the outside of its pin. Count only cord that is already
    laid: "under 2" means under the next two strands that you meet.

    Pass  1  T1 to B3  free run
    Pass  2  B3 to T6  free run
    Pass  3  T6 to B2  free run
    Pass  4  B2 to T5  over 1
    Pass  5  T5 to B1  over 1
    Pass  6  B1 to T4  over 1, under 1
    Pass  7  T4 to B6  over 1, under 1
    Pass  8  B6 to T3  over 1, under 1, over 1
    Pass  9  T3 to B5  over 1, under 1, over 1
    Pass 10  B5 to T2  over 1, under 1, over 1, under 1
    Pass 11  T2 to B4  over 1, under 1, over 1, under 1
    Pass 12  B4 to T1  over 1, under 1, over 1, under 1

    The ends meet at T1. That is ply 1. Pull the pins, and go on with the same end.

    Ply 2  follow ply 1 round to T1, just below it, over and under the same strands

    Work out the slack, and hide the ends.

    """
  with_tool(() => {
    expect run_command("-d 32 -w 40 -c 4 --plies 2") == CommandResult { stdout: printed }
  })
}

test "prints the sheet for a tripled knot" with scenarios {
  printed = """
    Turk's head: 3 leads, 5 bights, 3 plies
    Handle 32 mm, band 40 mm, cord 4 mm
    10 passes, 10 crossings
    Cut about 1.9 m of cord, which allows for slack and two tails.

    Set two rings of 5 pins, 24.0 mm apart, with a pin every 20.1 mm.
    Hold the handle upright, and number the pins from left to right:
    T1 to T5 at the top, and B1 to B5 at the bottom. B1 is midway between T1 and T2.

    Make one end fast at T1. Each pass slants right by 1.5 pin spaces,
    and then goes round the outside of its pin. Count only cord that is already
    laid: "under 2" means under the next two strands that you meet.

    Pass  1  T1 to B2  free run
    Pass  2  B2 to T4  free run
    Pass  3  T4 to B5  free run
    Pass  4  B5 to T2  under 1
    Pass  5  T2 to B3  under 1
    Pass  6  B3 to T5  under 1
    Pass  7  T5 to B1  under 1
    Pass  8  B1 to T3  over 1, under 1
    Pass  9  T3 to B4  over 1, under 1
    Pass 10  B4 to T1  over 1, under 1

    The ends meet at T1. That is ply 1. Pull the pins, and go on with the same end.

    Ply 2  follow ply 1 round to T1, just below it, over and under the same strands
    Ply 3  follow ply 2 round to T1, just below it, over and under the same strands

    Work out the slack, and hide the ends.

    """
  with_tool(() => {
    expect run_command("-d 32 -w 40 -c 4 --plies 3") == CommandResult { stdout: printed }
  })
}

test "one ply is the default" with scenarios {
  options = each("-d 32 -w 40 -c 4", "-d 32 -w 10 -c 4")
  with_tool(() => {
    expect run_command("{options} --plies 1") == run_command(options)
  })
}

test "six plies are a mistake in the options" with scenarios {
  with_tool(() => {
    outcome = run_command("-d 32 -w 40 -c 4 --plies 6")
    expect outcome.exit_code == 2 and outcome.stdout == "" and outcome.stderr.contains("plies")
  })
}

test "a refusal says how many plies would fit" with scenarios {
  other_counts = "too tight for this cord. Try other leads or bights, or a thinner cord"
  no_braid = "too tight: no braid of this cord fits. Try a thinner cord or a wider band"
  with_tool(() => {
    expect run_command("-d 32 -w 50.8 -c 4 --leads 5 --bights 4 --plies 3")
      == refused("{other_counts}. At most 2 plies fit")
    expect run_command("-d 20 -w 24 -c 6 --leads 3 --bights 4 --plies 4")
      == refused("too tight: no braid of this cord fits. Try a thinner cord. At most 1 ply fits")
    expect run_command("-d 32 -w 40 -c 4 --plies 5") == refused("{no_braid}. At most 4 plies fit")
    expect run_command("-d 32 -w 10 -c 4 --plies 2") == refused(no_braid)
  })
}

test "counts that share a factor are refused for that, however many plies" with scenarios {
  with_tool(() => {
    expect run_command("-d 32 -w 40 -c 4 --leads 4 --bights 6 --plies 5")
      == refused("the leads and bights share a factor of 2, so that knot takes 2 cords, not one")
  })
}

test "the most plies may only just fit" with scenarios {
  printed = """
    Turk's head: 5 leads, 4 bights, 3 plies
    Handle 32 mm, band 50.9 mm, cord 4 mm
    8 passes, 16 crossings
    Cut about 2.7 m of cord, which allows for slack and two tails.

    Set two rings of 4 pins, 34.9 mm apart, with a pin every 25.1 mm.
    Hold the handle upright, and number the pins from left to right:
    T1 to T4 at the top, and B1 to B4 at the bottom. B1 is midway between T1 and T2.

    Make one end fast at T1. Each pass slants right by 2.5 pin spaces,
    and then goes round the outside of its pin. Count only cord that is already
    laid: "under 2" means under the next two strands that you meet.

    Pass 1  T1 to B3  free run
    Pass 2  B3 to T2  under 1
    Pass 3  T2 to B4  under 1
    Pass 4  B4 to T3  over 1, under 1
    Pass 5  T3 to B1  over 1, under 1
    Pass 6  B1 to T4  under 1, over 1, under 1
    Pass 7  T4 to B2  under 1, over 1, under 1
    Pass 8  B2 to T1  over 1, under 1, over 1, under 1

    The ends meet at T1. That is ply 1. Pull the pins, and go on with the same end.

    Ply 2  follow ply 1 round to T1, just below it, over and under the same strands
    Ply 3  follow ply 2 round to T1, just below it, over and under the same strands

    Work out the slack, and hide the ends.

    """
  with_tool(() => {
    expect run_command("-d 32 -w 50.9 -c 4 --leads 5 --bights 4 --plies most")
      == CommandResult { stdout: printed }
  })
}

test "the most plies are never more than five" with scenarios {
  printed = """
    Turk's head: 4 leads, 3 bights, 5 plies
    Handle 40 mm, band 60 mm, cord 2 mm
    6 passes, 9 crossings
    Cut about 3.6 m of cord, which allows for slack and two tails.

    Set two rings of 3 pins, 48.0 mm apart, with a pin every 41.9 mm.
    Hold the handle upright, and number the pins from left to right:
    T1 to T3 at the top, and B1 to B3 at the bottom. B1 is straight below T1.

    Make one end fast at T1. Each pass slants right by 2 pin spaces,
    and then goes round the outside of its pin. Count only cord that is already
    laid: "under 2" means under the next two strands that you meet.

    Pass 1  T1 to B3  free run
    Pass 2  B3 to T2  under 1
    Pass 3  T2 to B1  over 1
    Pass 4  B1 to T3  over 1, under 1
    Pass 5  T3 to B2  under 1, over 1
    Pass 6  B2 to T1  under 1, over 1, under 1

    The ends meet at T1. That is ply 1. Pull the pins, and go on with the same end.

    Ply 2  follow ply 1 round to T1, just below it, over and under the same strands
    Ply 3  follow ply 2 round to T1, just below it, over and under the same strands
    Ply 4  follow ply 3 round to T1, just below it, over and under the same strands
    Ply 5  follow ply 4 round to T1, just below it, over and under the same strands

    Work out the slack, and hide the ends.

    """
  with_tool(() => {
    expect run_command("-d 40 -w 60 -c 2 --leads 4 --bights 3 --plies most")
      == CommandResult { stdout: printed }
  })
}

test "the most plies may be one" with scenarios {
  with_tool(() => {
    expect run_command("-d 20 -w 24 -c 6 --leads 3 --bights 4 --plies most")
      == CommandResult { stdout: three_by_four }
  })
}

test "the most plies, and a refusal's advice, agree with trying each number" with scenarios {
  counts = each("", "--leads 4", "--bights 6", "--leads 5 --bights 4", "--leads 4 --bights 2")
  options = "-d {each(2, 12, 32)} -w {each(10, 16, 30, 90)} -c 4 {counts}"
  with_tool(() => {
    outcomes = List.filled_by(5, at => run_command("{options} --plies {at + 1}"))
    most = outcomes.count(outcome => outcome.exit_code == 0)
    expect run_command("{options} --plies most") == outcomes[max(most, 1) - 1]
    for outcome in outcomes[most..] {
      expect outcome.exit_code == 1
      expect if most > 0 {
        outcome.stderr.contains("At most {most} ")
      } else if outcomes[0].stderr.starts_with("collar: too tight") {
        outcome.stderr.starts_with("collar: too tight") and not outcome.stderr.contains("At most")
      } else {
        outcome == outcomes[0]
      }
    }
  })
}

test "the picture of several plies has the sheet's title, and says which is ply 1" with scenarios {
  with_tool(() => {
    expect run_command("-d 32 -w 40 -c 4 --plies 4 --svg four.svg").exit_code == 0
    svg = read_file("four.svg") else panic("the picture wasn't saved")
    expect svg.contains("<title>Turk&#39;s head: 3 leads, 2 bights, 4 plies</title>")
    expect svg.contains("Ply 1 is the red cord, nearest the top edge.")

    expect run_command("-d 32 -w 40 -c 4 --plies most --svg most.svg").exit_code == 0
    expect read_file("most.svg") == svg
  })
}

test "a hank that's too short for the fullest knot gets the fullest that it's enough for"
    with scenarios {
  printed = """
    Turk's head: 9 leads, 8 bights, 3 plies
    Handle 45 mm, band 100 mm, cord 3 mm
    16 passes, 64 crossings
    Cut about 7.1 m of cord, which allows for slack and two tails.

    Set two rings of 8 pins, 88.0 mm apart, with a pin every 17.7 mm.
    Hold the handle upright, and number the pins from left to right:
    T1 to T8 at the top, and B1 to B8 at the bottom. B1 is midway between T1 and T2.

    Make one end fast at T1. Each pass slants right by 4.5 pin spaces,
    and then goes round the outside of its pin. Count only cord that is already
    laid: "under 2" means under the next two strands that you meet.

    Pass  1  T1 to B5  free run
    Pass  2  B5 to T2  under 1
    Pass  3  T2 to B6  under 1
    Pass  4  B6 to T3  over 1, under 1
    Pass  5  T3 to B7  over 1, under 1
    Pass  6  B7 to T4  under 1, over 1, under 1
    Pass  7  T4 to B8  under 1, over 1, under 1
    Pass  8  B8 to T5  over 1, under 1, over 1, under 1
    Pass  9  T5 to B1  over 1, under 1, over 1, under 1
    Pass 10  B1 to T6  under 1, over 1, under 1, over 1, under 1
    Pass 11  T6 to B2  under 1, over 1, under 1, over 1, under 1
    Pass 12  B2 to T7  over 1, under 1, over 1, under 1, over 1, under 1
    Pass 13  T7 to B3  over 1, under 1, over 1, under 1, over 1, under 1
    Pass 14  B3 to T8  under 1, over 1, under 1, over 1, under 1, over 1, under 1
    Pass 15  T8 to B4  under 1, over 1, under 1, over 1, under 1, over 1, under 1
    Pass 16  B4 to T1  over 1, under 1, over 1, under 1, over 1, under 1, over 1, under 1

    The ends meet at T1. That is ply 1. Pull the pins, and go on with the same end.

    Ply 2  follow ply 1 round to T1, just below it, over and under the same strands
    Ply 3  follow ply 2 round to T1, just below it, over and under the same strands

    Work out the slack, and hide the ends.

    """
  with_tool(() => {
    expect run_command("-d 45 -w 100 -c 3 --plies 3 --have 7.5")
      == CommandResult { stdout: printed }
  })
}

test "the length to cut may be all that there is" with scenarios {
  printed = """
    Turk's head: 5 leads, 7 bights
    Handle 32 mm, band 40 mm, cord 4 mm
    14 passes, 28 crossings
    Cut about 1.2 m of cord, which allows for slack and two tails.

    Set two rings of 7 pins, 32.0 mm apart, with a pin every 14.4 mm.
    Hold the handle upright, and number the pins from left to right:
    T1 to T7 at the top, and B1 to B7 at the bottom. B1 is midway between T1 and T2.

    Make one end fast at T1. Each pass slants right by 2.5 pin spaces,
    and then goes round the outside of its pin. Count only cord that is already
    laid: "under 2" means under the next two strands that you meet.

    Pass  1  T1 to B3  free run
    Pass  2  B3 to T6  free run
    Pass  3  T6 to B1  free run
    Pass  4  B1 to T4  under 1
    Pass  5  T4 to B6  under 1
    Pass  6  B6 to T2  under 2
    Pass  7  T2 to B4  under 2
    Pass  8  B4 to T7  under 2
    Pass  9  T7 to B2  under 2
    Pass 10  B2 to T5  over 1, under 2
    Pass 11  T5 to B7  over 1, under 2
    Pass 12  B7 to T3  over 1, under 1, over 1, under 1
    Pass 13  T3 to B5  over 1, under 1, over 1, under 1
    Pass 14  B5 to T1  over 1, under 1, over 1, under 1

    The ends meet at T1. Pull the pins, work out the slack, and hide the ends.

    """
  with_tool(() => {
    expect run_command("-d 32 -w 40 -c 4 --have 1.2") == CommandResult { stdout: printed }
  })
}

test "the most plies are those that there's enough cord for" with scenarios {
  printed = """
    Turk's head: 3 leads, 5 bights, 3 plies
    Handle 32 mm, band 40 mm, cord 4 mm
    10 passes, 10 crossings
    Cut about 1.9 m of cord, which allows for slack and two tails.

    Set two rings of 5 pins, 24.0 mm apart, with a pin every 20.1 mm.
    Hold the handle upright, and number the pins from left to right:
    T1 to T5 at the top, and B1 to B5 at the bottom. B1 is midway between T1 and T2.

    Make one end fast at T1. Each pass slants right by 1.5 pin spaces,
    and then goes round the outside of its pin. Count only cord that is already
    laid: "under 2" means under the next two strands that you meet.

    Pass  1  T1 to B2  free run
    Pass  2  B2 to T4  free run
    Pass  3  T4 to B5  free run
    Pass  4  B5 to T2  under 1
    Pass  5  T2 to B3  under 1
    Pass  6  B3 to T5  under 1
    Pass  7  T5 to B1  under 1
    Pass  8  B1 to T3  over 1, under 1
    Pass  9  T3 to B4  over 1, under 1
    Pass 10  B4 to T1  over 1, under 1

    The ends meet at T1. That is ply 1. Pull the pins, and go on with the same end.

    Ply 2  follow ply 1 round to T1, just below it, over and under the same strands
    Ply 3  follow ply 2 round to T1, just below it, over and under the same strands

    Work out the slack, and hide the ends.

    """
  with_tool(() => {
    expect run_command("-d 32 -w 40 -c 4 --plies most --have 1.9")
      == CommandResult { stdout: printed }
  })
}

test "a millimetre less than the sheet would say isn't enough" with scenarios {
  printed = """
    Turk's head: 3 leads, 4 bights, 3 plies
    Handle 32 mm, band 40 mm, cord 4 mm
    8 passes, 8 crossings
    Cut about 1.8 m of cord, which allows for slack and two tails.

    Set two rings of 4 pins, 24.0 mm apart, with a pin every 25.1 mm.
    Hold the handle upright, and number the pins from left to right:
    T1 to T4 at the top, and B1 to B4 at the bottom. B1 is midway between T1 and T2.

    Make one end fast at T1. Each pass slants right by 1.5 pin spaces,
    and then goes round the outside of its pin. Count only cord that is already
    laid: "under 2" means under the next two strands that you meet.

    Pass 1  T1 to B2  free run
    Pass 2  B2 to T4  free run
    Pass 3  T4 to B1  free run
    Pass 4  B1 to T3  over 1
    Pass 5  T3 to B4  over 1
    Pass 6  B4 to T2  over 1, under 1
    Pass 7  T2 to B3  over 1, under 1
    Pass 8  B3 to T1  over 1, under 1

    The ends meet at T1. That is ply 1. Pull the pins, and go on with the same end.

    Ply 2  follow ply 1 round to T1, just below it, over and under the same strands
    Ply 3  follow ply 2 round to T1, just below it, over and under the same strands

    Work out the slack, and hide the ends.

    """
  with_tool(() => {
    expect run_command("-d 32 -w 40 -c 4 --plies most --have 1.899")
      == CommandResult { stdout: printed }
  })
}

fn too_short(metres: Str, ending: Str = "") -> CommandResult {
  refused("too short: the shortest knot that fits takes {metres} m of cord{ending}")
}

test "too little cord for any knot is refused with the least length, and saves nothing"
    with scenarios {
  with_tool(() => {
    expect run_command("-d 32 -w 40 -c 4 --leads 6 --have 1.1 --svg knot.svg") == too_short("1.2")
    expect read_file("knot.svg") is none
    expect run_command("-d 40 -w 60 -c 2 --leads 4 --bights 3 --plies most --have 0.8")
      == too_short("0.9")
    expect run_command("-d 40 -w 60 -c 2 --leads 4 --bights 3 --plies 5 --have 0.9")
      == too_short("3.6", ". At most 1 ply fits with the cord that you have")
  })
}

test "a design that's too tight or shares a factor is refused for that first" with scenarios {
  options = each(
    "-d 32 -w 10 -c 4",
    "-d 32 -w 40 -c 4 --leads 20",
    "-d 32 -w 40 -c 4 --bights 20",
    "-d 32 -w 40 -c 4 --leads 6 --bights 9",
  )
  with_tool(() => {
    without = run_command(options)
    expect without.exit_code == 1 and run_command("{options} --have 0.1") == without
  })
}

test "a refusal only says that plies fit if there's enough cord for them" with scenarios {
  no_braid = "too tight: no braid of this cord fits. Try a thinner cord or a wider band"
  options = "-d 32 -w 40 -c 4 --plies 5"
  with_tool(() => {
    expect run_command("{options} --have 100000") == refused("{no_braid}. At most 4 plies fit")
    expect run_command("{options} --have 1.9")
      == refused("{no_braid}. At most 3 plies fit with the cord that you have")
    expect run_command("{options} --have 0.1") == refused(no_braid)
  })
}

test "no cord at all is a mistake in the options" with scenarios {
  with_tool(() => {
    outcome = run_command("-d 32 -w 40 -c 4 --have 0")
    expect outcome.exit_code == 2 and outcome.stdout == "" and outcome.stderr.contains("have")
  })
}

// Reads a length such as "1.9 m" that comes after some words, in millimetres.
fn length_after(text: Str, words: Str) -> Int {
  (_, some(rest)) = text.cut_text(words) else panic("those words weren't printed")
  (rest.cut(' ').0.replace(".", "").to_int() else panic("no length follows those words")) * 100
}

fn have_option(millimetres: Int) -> Text {
  "--have {millimetres / 1000}.{(millimetres % 1000).zero_pad(3)}"
}

test "the shortest length that I'm told is enough, and any less isn't" with scenarios {
  counts = each("", "--leads 6", "--bights 6", "--leads 5 --bights 4")
  plies = each("1", "3", "most")
  options = "{each("-d 45 -w 100 -c 3", "-d 300 -w 70.5 -c 0.8")} {counts} --plies {plies}"
  with_tool(() => {
    refusal = run_command("{options} --have 0.001")
    shortest = length_after(refusal.stderr, "takes ")

    // Just too little for three plies is plenty for two.
    ending = if plies == "3" { ". At most 2 plies fit with the cord that you have" } else { "" }
    expect run_command("{options} {have_option(shortest - 1)}")
      == CommandResult { ..refusal, stderr: "{refusal.stderr.trim_end()}{ending}\n" }
    printed = run_command("{options} {have_option(shortest)}").stdout
    expect length_after(printed, "Cut about ") == shortest
  })
}

test "I'm never told to cut more than I have, and get that knot's usual sheet and picture"
    with scenarios {
  options = "-d 45 -w 100 -c 3 --plies {each("1", "2", "most")}"
  millimetres = each(1_600, 2_099, 2_100, 7_500, 100_000_000)
  with_tool(() => {
    outcome = run_command("{options} {have_option(millimetres)} --svg have.svg")
    expect length_after(outcome.stdout, "Cut about ") <= millimetres

    title = outcome.stdout.lines()[0].words().list()
    counts = "--leads {title[2]} --bights {title[4]} --plies {title.get(6) else "1"}"
    expect run_command("-d 45 -w 100 -c 3 {counts} --svg counts.svg") == outcome
    expect read_file("have.svg") is some(svg) and read_file("counts.svg") == svg
  })
}

test "with any hank, the most plies and a refusal's advice agree with trying each number"
    with scenarios {
  counts = each("", "--leads 4", "--leads 5 --bights 4")
  options = "-d 32 -w {each(10, 40, 90)} -c 4 {counts} --have {each("0.5", "1.2", "1.9", "3.1")}"
  with_tool(() => {
    outcomes = List.filled_by(5, at => run_command("{options} --plies {at + 1}"))
    most = outcomes.count(outcome => outcome.exit_code == 0)
    expect run_command("{options} --plies most") == outcomes[max(most, 1) - 1]
    for outcome in outcomes[most..] {
      expect outcome.exit_code == 1
      if most == 0 {
        expect not outcome.stderr.contains("At most")
      } else {
        expect outcome.stderr.contains("At most {most} ")
      }
    }
  })
}

test "the last gap between pins isn't pinched by rounding" with scenarios {
  printed = """
    Turk's head: 5 leads, 24 bights
    Handle 31 mm, band 50 mm, cord 2 mm
    48 passes, 96 crossings
    Cut about 2.8 m of cord, which allows for slack and two tails.

    Set two rings of 24 pins, 46.0 mm apart, with a pin every 4.06 mm.
    Hold the handle upright, and number the pins from left to right:
    T1 to T24 at the top, and B1 to B24 at the bottom. B1 is midway between T1 and T2.

    Make one end fast at T1. Each pass slants right by 2.5 pin spaces,
    and then goes round the outside of its pin. Count only cord that is already
    laid: "under 2" means under the next two strands that you meet.

    Pass  1  T1  to B3   free run
    Pass  2  B3  to T6   free run
    Pass  3  T6  to B8   free run
    Pass  4  B8  to T11  free run
    Pass  5  T11 to B13  free run
    Pass  6  B13 to T16  free run
    Pass  7  T16 to B18  free run
    Pass  8  B18 to T21  free run
    Pass  9  T21 to B23  free run
    Pass 10  B23 to T2   under 1
    Pass 11  T2  to B4   under 1
    Pass 12  B4  to T7   under 1
    Pass 13  T7  to B9   under 1
    Pass 14  B9  to T12  under 1
    Pass 15  T12 to B14  under 1
    Pass 16  B14 to T17  under 1
    Pass 17  T17 to B19  under 1
    Pass 18  B19 to T22  under 1
    Pass 19  T22 to B24  under 1
    Pass 20  B24 to T3   over 1, under 1
    Pass 21  T3  to B5   over 1, under 1
    Pass 22  B5  to T8   over 1, under 1
    Pass 23  T8  to B10  over 1, under 1
    Pass 24  B10 to T13  over 1, under 1
    Pass 25  T13 to B15  over 1, under 1
    Pass 26  B15 to T18  over 1, under 1
    Pass 27  T18 to B20  over 1, under 1
    Pass 28  B20 to T23  over 1, under 1
    Pass 29  T23 to B1   over 1, under 1
    Pass 30  B1  to T4   under 1, over 1, under 1
    Pass 31  T4  to B6   under 1, over 1, under 1
    Pass 32  B6  to T9   under 1, over 1, under 1
    Pass 33  T9  to B11  under 1, over 1, under 1
    Pass 34  B11 to T14  under 1, over 1, under 1
    Pass 35  T14 to B16  under 1, over 1, under 1
    Pass 36  B16 to T19  under 1, over 1, under 1
    Pass 37  T19 to B21  under 1, over 1, under 1
    Pass 38  B21 to T24  under 1, over 1, under 1
    Pass 39  T24 to B2   under 1, over 1, under 1
    Pass 40  B2  to T5   over 1, under 1, over 1, under 1
    Pass 41  T5  to B7   over 1, under 1, over 1, under 1
    Pass 42  B7  to T10  over 1, under 1, over 1, under 1
    Pass 43  T10 to B12  over 1, under 1, over 1, under 1
    Pass 44  B12 to T15  over 1, under 1, over 1, under 1
    Pass 45  T15 to B17  over 1, under 1, over 1, under 1
    Pass 46  B17 to T20  over 1, under 1, over 1, under 1
    Pass 47  T20 to B22  over 1, under 1, over 1, under 1
    Pass 48  B22 to T1   over 1, under 1, over 1, under 1

    The ends meet at T1. Pull the pins, work out the slack, and hide the ends.

    """
  with_tool(() => {
    expect run_command("-d 31 -w 50 -c 2 --leads 5") == CommandResult { stdout: printed }
  })
}

// Six steps of 16.8 mm overshoot by 0.269 mm.
test "a thinner cord can need another decimal place between the same pins" with scenarios {
  (cord, ring_gap, pin_gap) = each(("2.7", "34.6", "16.8"), ("2.6", "34.8", "16.76"))
  printed = """
    Turk's head: 5 leads, 6 bights
    Handle 32 mm, band 40 mm, cord {cord} mm
    12 passes, 24 crossings
    Cut about 1.0 m of cord, which allows for slack and two tails.

    Set two rings of 6 pins, {ring_gap} mm apart, with a pin every {pin_gap} mm.
    Hold the handle upright, and number the pins from left to right:
    T1 to T6 at the top, and B1 to B6 at the bottom. B1 is midway between T1 and T2.

    Make one end fast at T1. Each pass slants right by 2.5 pin spaces,
    and then goes round the outside of its pin. Count only cord that is already
    laid: "under 2" means under the next two strands that you meet.

    Pass  1  T1 to B3  free run
    Pass  2  B3 to T6  free run
    Pass  3  T6 to B2  free run
    Pass  4  B2 to T5  over 1
    Pass  5  T5 to B1  over 1
    Pass  6  B1 to T4  over 1, under 1
    Pass  7  T4 to B6  over 1, under 1
    Pass  8  B6 to T3  over 1, under 1, over 1
    Pass  9  T3 to B5  over 1, under 1, over 1
    Pass 10  B5 to T2  over 1, under 1, over 1, under 1
    Pass 11  T2 to B4  over 1, under 1, over 1, under 1
    Pass 12  B4 to T1  over 1, under 1, over 1, under 1

    The ends meet at T1. Pull the pins, work out the slack, and hide the ends.

    """
  with_tool(() => {
    expect run_command("-d 32 -w 40 -c {cord} --leads 5 --bights 6")
      == CommandResult { stdout: printed }
  })
}

test "a refusal doesn't suggest a wider band or other counts that can't help" with scenarios {
  with_tool(() => {
    expect run_command("-d 10 -w 100 -c 4 --plies 5")
      == refused("too tight: no braid of this cord fits. Try a thinner cord. At most 4 plies fit")
    expect run_command("-d 32 -w 10 -c 4 --leads 3")
      == refused("too tight: no braid of this cord fits. Try a thinner cord or a wider band")
  })
}

test "a refusal names only the changes that help, and there may be none" with scenarios {
  with_tool(() => {
    expect run_command("-d 32 -w 40 -c 4 --leads 40001")
      == refused("too tight for this cord. Try other leads or bights")
    expect run_command("-d 32 -w 40 -c 4 --leads 40000")
      == refused("too tight for this cord. Try other leads or bights, or a thinner cord")
    expect run_command("-d 32 -w 0.002 -c 0.001")
      == refused("too tight: no braid of this cord fits. Try a wider band")
    expect run_command("-d 0.001 -w 0.002 -c 0.001 --plies 5")
      == refused("too tight: no braid of this cord fits")

    // A wider band would only help with fewer bights, or if it could be more than 100 m wide.
    for options in ["-d 32 -w 10 -c 4 --bights 20", "-d 100000 -w 10 -c 40000"] {
      expect run_command(options)
        == refused("too tight: no braid of this cord fits. Try a thinner cord")
    }
  })
}

// With next to no cord, every knot that has room is too short, so no huge sheet is printed.
fn finds_room(options: Str) -> Bool {
  outcome = run_command("{options} --have 0.001")
  expect outcome.exit_code == 1
  outcome.stderr.starts_with("collar: too short")
}

// What the sailor could try in place of each option, out to its limit.
const other_cords = ["0.001", "0.1", "3"]
const other_widths = ["120", "100000"]
const other_pairs = ["", "--leads 4", "--bights 3"]

// Makes each change alone, and expects a refusal for tightness to name just those that give room.
fn follow_advice(diameter: Str, width: Str, cord: Str, counts: Str, plies: Str) {
  options = "-d {diameter} -w {width} -c {cord} {counts} --plies {plies}"
  if not run_command("{options} --have 0.001").stderr.contains("too tight") { return }

  fixed = "-d {diameter} --plies {plies.replace("most", "1")}"
  by_counts = other_pairs.any(other => finds_room("{fixed} -w {width} -c {cord} {other}"))
  by_cord = other_cords.any(other => finds_room("{fixed} -w {width} -c {other} {counts}"))
  by_width = other_widths.any(other => finds_room("{fixed} -w {other} -c {cord} {counts}"))
  for have in ["", "--have 0.001", "--have 1.9"] {
    refusal = run_command("{options} {have}").stderr
    expect refusal.contains("other leads or bights") == by_counts
    expect refusal.contains("no braid of this cord fits") == not by_counts
    expect refusal.contains("a thinner cord") == by_cord
    expect refusal.contains("a wider band") == (by_width and not by_counts)
    expect refusal.contains("Try") == (by_counts or by_cord or by_width)
  }
}

test "what I'm told to try is what gives a knot room" with scenarios {
  (diameter, cord) = each(("0.001", "0.001"), ("0.002", "4"), ("10", "4"), ("32", "0.001"))
  width = each("0.002", "0.02", "10", "100")
  counts = each("", "--leads 3", "--leads 30", "--bights 20", "--leads 5 --bights 4")
  with_tool(() => {
    for plies in ["most", "2", "5"] { follow_advice(diameter, width, cord, counts, plies) }
  })
}

test "a refusal says when it's my cord that limits the plies" with scenarios {
  other_counts = "too tight for this cord. Try other leads or bights, or a thinner cord"
  no_braid = "too tight: no braid of this cord fits. Try a thinner cord or a wider band"
  with_tool(() => {
    expect run_command("-d 32 -w 40 -c 4 --plies 5 --have 1.9")
      == refused("{no_braid}. At most 3 plies fit with the cord that you have")
    expect run_command("-d 32 -w 40 -c 4 --leads 5 --bights 6 --plies 3 --have 1.9")
      == refused("{other_counts}. At most 1 ply fits with the cord that you have")
  })
}

// How a refusal should end, going by which numbers of plies are accepted with and without a hank.
fn limit_on_plies(options: Str, have: Str) -> Text? {
  most =
    [1, 2, 3, 4, 5].count(plies => run_command("{options} {have} --plies {plies}").exit_code == 0)
  if most == 0 { return none }
  count = if most == 1 { "1 ply fits" } else { "{most} plies fit" }
  allows_more = most < 5 and run_command("{options} --plies {most + 1}").exit_code == 0
  if allows_more { "{count} with the cord that you have\n" } else { "{count}\n" }
}

test "the limit on plies is put down to my cord just when a longer one allows more" with scenarios {
  counts = each("", "--leads 4", "--bights 6", "--leads 5 --bights 4")
  options = "-d {each(12, 32)} -w {each(10, 40, 90)} -c 4 {counts}"
  have = each("", "--have 0.5", "--have 1.2", "--have 1.9", "--have 3.1", "--have 100000")
  with_tool(() => {
    expected = limit_on_plies(options, have)
    for plies in 1..=5 {
      outcome = run_command("{options} {have} --plies {plies}")
      if outcome.exit_code != 0 { expect outcome.stderr.cut_text(". At most ").1 == expected }
    }
  })
}

test "a cord that's too short for my plies may still tie fewer" with scenarios {
  with_tool(() => {
    expect run_command("-d 32 -w 40 -c 4 --plies 3 --have 1.2")
      == too_short("1.6", ". At most 2 plies fit with the cord that you have")
  })
}

test "the picture of a steep knot says to set the pins by the sheet" with scenarios {
  with_tool(() => {
    printed = run_command("-d 25 -w 200 -c 3 --leads 3 --svg knot.svg").stdout
    expect printed.contains("194.0 mm apart")
    svg = read_file("knot.svg") else panic("the picture wasn't saved")
    expect svg.contains(">Not a template: set the pins by the sheet's distances.</text>")
  })
}
