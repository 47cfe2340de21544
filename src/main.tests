// These tests run the real main on a simulated machine.
import server/scenarios { CommandResult, read_file, run_command, write_file }
import ./printed { length_after }

// ---- Helpers ----

fn with_tool(scene: fn()) { scenarios.run(main, autostart: false, scene) }

// Each file is a sheet that's known to be right, named for its leads and bights. Don't write them
// again from the program's output, which is what they check.
const sheets = embed "sheets/"

fn whole_sheet(name: Str) -> CommandResult {
  (_, bytes) = sheets.first_where(file => file.0 == "{name}.txt") else panic("no such sheet")
  CommandResult { stdout: bytes.utf8() else panic("the sheet isn't text") }
}

// The two commonest refusals for being too tight.
const other_counts = "too tight for this cord. Try other leads or bights, or a thinner cord"
const no_braid = "too tight: no braid of this cord fits. Try a thinner cord or a wider band"

fn refused(message: Str) -> CommandResult {
  CommandResult { exit_code: 1, stderr: "collar: {message}\n" }
}

fn too_short(metres: Str, ending: Str = "") -> CommandResult {
  refused("too short: the shortest knot that fits takes {metres} m of cord{ending}")
}

fn have_option(millimetres: Int) -> Text {
  "--have {millimetres / 1000}.{(millimetres % 1000).zero_pad(3)}"
}

// With next to no cord, every knot that has room is too short, so no huge sheet is printed.
fn finds_room(options: Str) -> Bool {
  outcome = run_command("{options} --have 0.001")
  expect outcome.exit_code == 1
  outcome.stderr.starts_with("collar: too short")
}

// What the sailor could try in place of each option, out to its limit.
const other_cords = ["0.001", "0.1", "3"]
const other_widths = ["120", "100000"]
const other_pairs = ["", "--leads 4", "--bights 3"]

// Makes each change alone, and expects a refusal for tightness to name just those that give room.
fn follow_advice(diameter: Str, width: Str, cord: Str, counts: Str, plies: Str) {
  options = "-d {diameter} -w {width} -c {cord} {counts} --plies {plies}"
  if not run_command("{options} --have 0.001").stderr.contains("too tight") { return }

  fixed = "-d {diameter} --plies {plies.replace("most", "1")}"
  by_counts = other_pairs.any(other => finds_room("{fixed} -w {width} -c {cord} {other}"))
  by_cord = other_cords.any(other => finds_room("{fixed} -w {width} -c {other} {counts}"))
  by_width = other_widths.any(other => finds_room("{fixed} -w {other} -c {cord} {counts}"))
  for have in ["", "--have 0.001", "--have 1.9"] {
    refusal = run_command("{options} {have}").stderr
    expect refusal.contains("other leads or bights") == by_counts
    expect refusal.contains("no braid of this cord fits") == not by_counts
    expect refusal.contains("a thinner cord") == by_cord
    expect refusal.contains("a wider band") == (by_width and not by_counts)
    expect refusal.contains("Try") == (by_counts or by_cord or by_width)
  }
}

// What should follow "At most" in a refusal, if this many plies are accepted with the sailor's
// hank. The options leave the hank out, so that they show what a longer cord would allow.
fn limit_on_plies(options: Str, most: Int) -> Text? {
  if most == 0 { return none }
  count = if most == 1 { "1 ply fits" } else { "{most} plies fit" }
  allows_more = most < 5 and run_command("{options} --plies {most + 1}").exit_code == 0
  if allows_more { "{count} with the cord that you have\n" } else { "{count}\n" }
}

// ---- Mistakes in the options ----

test "a bad number is a mistake in the options" with scenarios {
  mistake = each(
    "-c 0",
    "-c -4",
    "-c nan",
    "-c 4mm",
    "-c 0.0001",
    "-d 100001",
    "-w 1e99",
    "--leads 2",
    "--bights 1",
    "--leads 3.5",
    "--bights 99999999999999999999",
    "--plies 0",
    "--plies -2",
    "--plies 2.5",
    "--plies two",
    "--plies Most",
    "--plies=",
    "--plies",
    "--have -1",
    "--have 1.8999",
    "--have 100000.001",
    "--have 2m",
    "--have nan",
    "--have=",
    "--have",
  )
  with_tool(() => {
    outcome = run_command("-d 32 -w 40 -c 4 {mistake}")
    expect outcome.exit_code == 2 and outcome.stdout == ""
  })
}

test "six plies are a mistake in the options" with scenarios {
  with_tool(() => {
    outcome = run_command("-d 32 -w 40 -c 4 --plies 6")
    expect outcome.exit_code == 2 and outcome.stdout == "" and outcome.stderr.contains("plies")
  })
}

test "no cord at all is a mistake in the options" with scenarios {
  with_tool(() => {
    outcome = run_command("-d 32 -w 40 -c 4 --have 0")
    expect outcome.exit_code == 2 and outcome.stdout == "" and outcome.stderr.contains("have")
  })
}

// ---- The sheet ----

test "prints the whole sheet" with scenarios {
  with_tool(() => {
    expect run_command("-d 20 -w 24 -c 6 --leads 3 --bights 4") == whole_sheet("3x4")
  })
}

test "chooses the counts from the measurements" with scenarios {
  with_tool(() => {
    printed = run_command("--diameter 32 --width 40 --cord 4").stdout
    expect printed.starts_with("Turk's head: 9 leads, 10 bights\n")
    expect run_command("-d 32 -w 40 -c 4 --leads 8").stdout.contains("B1 is straight below T1.")
  })
}

test "chooses the leads for the bights that I give" with scenarios {
  with_tool(() => {
    outcome = run_command("--diameter 25 --width 60 --cord 4 --bights 2")
    expect outcome.stdout.contains("15 leads, 2 bights")
    expect outcome == whole_sheet("15x2")
  })
}

test "a pass may go right round the handle" with scenarios {
  with_tool(() => {
    outcome = run_command("-d 32 -w 40 -c 4 --leads 8 --bights 3")
    expect outcome.stdout.contains("1 full turn and 1 pin space,")
    expect outcome == whole_sheet("8x3")
  })
}

test "the last gap between pins isn't pinched by rounding" with scenarios {
  with_tool(() => {
    outcome = run_command("-d 31 -w 50 -c 2 --leads 5")
    expect outcome.stdout.contains("a pin every 4.06 mm")
    expect outcome == whole_sheet("5x24")
  })
}

// Six steps of 16.8 mm overshoot by 0.269 mm.
test "a thinner cord can need another decimal place between the same pins" with scenarios {
  (cord, pin_gap) = each(("2.7", "16.8"), ("2.6", "16.76"))
  with_tool(() => {
    outcome = run_command("-d 32 -w 40 -c {cord} --leads 5 --bights 6")
    expect outcome.stdout.contains("a pin every {pin_gap} mm")
    expect outcome == whole_sheet("5x6-cord-{cord}")
  })
}

test "a tiny knot gets more decimal places in both distances" with scenarios {
  with_tool(() => {
    outcome = run_command("-d 0.032 -w 0.04 -c 0.004 --leads 3 --bights 2")
    expect outcome.stdout.contains("0.03 mm apart, with a pin every 0.0503 mm")
    expect outcome == whole_sheet("3x2-tiny")
  })
}

// ---- Plies ----

test "one ply is the default" with scenarios {
  options = each("-d 32 -w 40 -c 4", "-d 32 -w 10 -c 4")
  with_tool(() => {
    expect run_command("{options} --plies 1") == run_command(options)
  })
}

test "prints the sheet for a doubled knot" with scenarios {
  with_tool(() => {
    outcome = run_command("-d 32 -w 40 -c 4 --plies 2")
    expect outcome.stdout.contains("5 leads, 6 bights, 2 plies")
    expect outcome == whole_sheet("5x6-2-plies")
  })
}

test "prints the sheet for a tripled knot" with scenarios {
  with_tool(() => {
    outcome = run_command("-d 32 -w 40 -c 4 --plies 3")
    expect outcome.stdout.contains("3 leads, 5 bights, 3 plies")
    expect outcome == whole_sheet("3x5-3-plies")
  })
}

test "prints the sheet for four plies" with scenarios {
  with_tool(() => {
    outcome = run_command("-d 32 -w 40 -c 4 --plies 4 --svg knot.svg")
    expect outcome.stdout.contains("3 leads, 2 bights, 4 plies")
    expect outcome == whole_sheet("3x2-4-plies")
  })
}

test "the most plies may be one" with scenarios {
  with_tool(() => {
    expect run_command("-d 20 -w 24 -c 6 --leads 3 --bights 4 --plies most") == whole_sheet("3x4")
  })
}

test "the most plies may only just fit" with scenarios {
  with_tool(() => {
    outcome = run_command("-d 32 -w 50.9 -c 4 --leads 5 --bights 4 --plies most")
    expect outcome.stdout.contains("3 plies")
    expect outcome == whole_sheet("5x4-3-plies")
  })
}

test "the most plies are never more than five" with scenarios {
  with_tool(() => {
    outcome = run_command("-d 40 -w 60 -c 2 --leads 4 --bights 3 --plies most")
    expect outcome.stdout.contains("5 plies")
    expect outcome == whole_sheet("4x3-5-plies")
  })
}

// ---- The cord that I have ----

test "a hank that's too short for the fullest knot gets the fullest that it's enough for"
    with scenarios {
  with_tool(() => {
    outcome = run_command("-d 45 -w 100 -c 3 --plies 3 --have 7.5")
    expect outcome.stdout.contains("9 leads, 8 bights")
      and outcome.stdout.contains("Cut about 7.1 m")
    expect outcome == whole_sheet("9x8-3-plies")
  })
}

test "the length to cut may be all that there is" with scenarios {
  with_tool(() => {
    outcome = run_command("-d 32 -w 40 -c 4 --have 1.2")
    expect outcome.stdout.contains("Cut about 1.2 m")
    expect outcome == whole_sheet("5x7")
  })
}

test "the most plies are those that there's enough cord for" with scenarios {
  with_tool(() => {
    outcome = run_command("-d 32 -w 40 -c 4 --plies most --have 1.9")
    expect outcome.stdout.contains("3 plies") and outcome.stdout.contains("Cut about 1.9 m")
    expect outcome == whole_sheet("3x5-3-plies")
  })
}

test "a millimetre less than the sheet would say isn't enough" with scenarios {
  with_tool(() => {
    outcome = run_command("-d 32 -w 40 -c 4 --plies most --have 1.899")
    expect outcome.stdout.contains("Cut about 1.8 m")
    expect outcome == whole_sheet("3x4-3-plies")
  })
}

test "I'm never told to cut more than I have, and get that knot's usual sheet and picture"
    with scenarios {
  options = "-d 45 -w 100 -c 3 --plies {each("1", "2", "most")}"
  millimetres = each(1_600, 2_099, 2_100, 7_500, 100_000_000)
  with_tool(() => {
    outcome = run_command("{options} {have_option(millimetres)} --svg have.svg")
    expect length_after(outcome.stdout, "Cut about ") <= millimetres

    title = outcome.stdout.lines()[0].words().list()
    counts = "--leads {title[2]} --bights {title[4]} --plies {title.get(6) else "1"}"
    expect run_command("-d 45 -w 100 -c 3 {counts} --svg counts.svg") == outcome
    expect read_file("have.svg") is some(svg) and read_file("counts.svg") == svg
  })
}

// ---- Refusals: several cords, and which reason comes first ----

test "counts that share a factor are refused for that, however many plies" with scenarios {
  with_tool(() => {
    expect run_command("-d 32 -w 40 -c 4 --leads 6 --bights 9")
      == refused("the leads and bights share a factor of 3, so that knot takes 3 cords, not one")
    expect run_command("-d 32 -w 40 -c 4 --leads 4 --bights 6 --plies 5")
      == refused("the leads and bights share a factor of 2, so that knot takes 2 cords, not one")
    expect run_command("-d 32 -w 40 -c 4 --leads 24 --bights 36 --plies most --have 0.1")
      == refused("the leads and bights share a factor of 12, so that knot takes 12 cords, not one")
  })
}

test "a design that's too tight or shares a factor is refused for that first" with scenarios {
  options = each(
    "-d 32 -w 10 -c 4",
    "-d 32 -w 40 -c 4 --leads 20",
    "-d 32 -w 40 -c 4 --bights 20",
    "-d 32 -w 40 -c 4 --leads 6 --bights 9",
  )
  with_tool(() => {
    without = run_command(options)
    expect without.exit_code == 1 and run_command("{options} --have 0.1") == without
  })
}

// ---- Refusals: too tight, and what to try ----

test "refuses a knot that's too tight" with scenarios {
  with_tool(() => {
    expect run_command("-d 32 -w 10 -c 4") == refused(no_braid)
    expect run_command("-d 32 -w 40 -c 4 --leads 9 --bights 11") == refused(other_counts)
    for count in ["--leads 20", "--bights 20"] {
      expect run_command("-d 32 -w 40 -c 4 {count}") == refused(other_counts)
    }
  })
}

test "refuses a knot whose strands can't lie side by side" with scenarios {
  options = each(
    "-d 32 -w 40 -c 4 --leads 11 --bights 2",  // 44 mm of cord across a 40 mm band
    "-d 32 -w 40 -c 4 --leads 3 --bights 16",  // 128 mm of cord in a turn of 113 mm
    "-d 32 -w 11 -c 4",
  )
  with_tool(() => {
    outcome = run_command(options)
    expect outcome.exit_code == 1 and outcome.stderr.starts_with("collar: too tight")
  })
}

test "a refusal doesn't suggest a wider band or other counts that can't help" with scenarios {
  with_tool(() => {
    expect run_command("-d 10 -w 100 -c 4 --plies 5")
      == refused("too tight: no braid of this cord fits. Try a thinner cord. At most 4 plies fit")
    expect run_command("-d 32 -w 10 -c 4 --leads 3") == refused(no_braid)
  })
}

test "a refusal names only the changes that help, and there may be none" with scenarios {
  with_tool(() => {
    for leads in [40001, 99999] {
      expect run_command("-d 32 -w 40 -c 4 --leads {leads}")
        == refused("too tight for this cord. Try other leads or bights")
    }

    expect run_command("-d 32 -w 40 -c 4 --leads 40000") == refused(other_counts)
    expect run_command("-d 32 -w 0.002 -c 0.001")
      == refused("too tight: no braid of this cord fits. Try a wider band")
    for width in ["0.001", "0.002"] {
      expect run_command("-d 0.001 -w {width} -c 0.001 --plies 5")
        == refused("too tight: no braid of this cord fits")
    }

    // A wider band would only help with fewer bights, or if it could be more than 100 m wide.
    for options in ["-d 32 -w 10 -c 4 --bights 20", "-d 100000 -w 10 -c 40000"] {
      expect run_command(options)
        == refused("too tight: no braid of this cord fits. Try a thinner cord")
    }
  })
}

test "what I'm told to try is what gives a knot room" with scenarios {
  (diameter, cord) = each(("0.001", "0.001"), ("0.002", "4"), ("10", "4"), ("32", "0.001"))
  width = each("0.002", "0.02", "10", "100")
  counts = each("", "--leads 3", "--leads 30", "--bights 20", "--leads 5 --bights 4")
  with_tool(() => {
    for plies in ["most", "2", "5"] { follow_advice(diameter, width, cord, counts, plies) }
  })
}

// ---- Refusals: too short ----

test "too little cord for any knot is refused with the least length, and saves nothing"
    with scenarios {
  with_tool(() => {
    expect run_command("-d 32 -w 40 -c 4 --leads 6 --have 1.1 --svg knot.svg") == too_short("1.2")
    expect read_file("knot.svg") is none
    expect run_command("-d 40 -w 60 -c 2 --leads 4 --bights 3 --plies most --have 0.8")
      == too_short("0.9")
    expect run_command("-d 40 -w 60 -c 2 --leads 4 --bights 3 --plies 5 --have 0.9")
      == too_short("3.6", ". At most 1 ply fits with the cord that you have")
  })
}

test "the shortest length that I'm told is enough, and any less isn't" with scenarios {
  counts = each("", "--leads 6", "--bights 6", "--leads 5 --bights 4")
  plies = each("1", "3", "most")
  options = "{each("-d 45 -w 100 -c 3", "-d 300 -w 70.5 -c 0.8")} {counts} --plies {plies}"
  with_tool(() => {
    refusal = run_command("{options} --have 0.001")
    shortest = length_after(refusal.stderr, "takes ")

    // Just too little for three plies is plenty for two.
    ending = if plies == "3" { ". At most 2 plies fit with the cord that you have" } else { "" }
    expect run_command("{options} {have_option(shortest - 1)}")
      == CommandResult { ..refusal, stderr: "{refusal.stderr.trim_end()}{ending}\n" }
    printed = run_command("{options} {have_option(shortest)}").stdout
    expect length_after(printed, "Cut about ") == shortest
  })
}

// ---- Refusals: how many plies fit ----

test "a refusal says how many plies would fit" with scenarios {
  with_tool(() => {
    expect run_command("-d 32 -w 50.8 -c 4 --leads 5 --bights 4 --plies 3")
      == refused("{other_counts}. At most 2 plies fit")
    expect run_command("-d 20 -w 24 -c 6 --leads 3 --bights 4 --plies 4")
      == refused("too tight: no braid of this cord fits. Try a thinner cord. At most 1 ply fits")
    expect run_command("-d 32 -w 40 -c 4 --plies 5") == refused("{no_braid}. At most 4 plies fit")
    expect run_command("-d 32 -w 10 -c 4 --plies 2") == refused(no_braid)
  })
}

test "a refusal only says that plies fit if there's enough cord for them" with scenarios {
  options = "-d 32 -w 40 -c 4 --plies 5"
  with_tool(() => {
    expect run_command("{options} --have 100000") == refused("{no_braid}. At most 4 plies fit")
    expect run_command("{options} --have 1.9")
      == refused("{no_braid}. At most 3 plies fit with the cord that you have")
    expect run_command("{options} --have 0.1") == refused(no_braid)
  })
}

test "a refusal says when it's my cord that limits the plies" with scenarios {
  with_tool(() => {
    expect run_command("-d 32 -w 40 -c 4 --leads 5 --bights 6 --plies 3 --have 1.9")
      == refused("{other_counts}. At most 1 ply fits with the cord that you have")
  })
}

test "a cord that's too short for my plies may still tie fewer" with scenarios {
  with_tool(() => {
    expect run_command("-d 32 -w 40 -c 4 --plies 3 --have 1.2")
      == too_short("1.6", ". At most 2 plies fit with the cord that you have")
  })
}

test "the most plies, and the limit in a refusal, agree with trying each number" with scenarios {
  counts = each("", "--leads 4", "--bights 6", "--leads 5 --bights 4", "--leads 4 --bights 2")
  options = "-d {each(2, 12, 32)} -w {each(10, 16, 30, 40, 90)} -c 4 {counts}"
  have = each("", "--have 0.5", "--have 1.2", "--have 1.9", "--have 3.1", "--have 100000")
  with_tool(() => {
    outcomes = List.filled_by(5, at => run_command("{options} {have} --plies {at + 1}"))
    most = outcomes.count(outcome => outcome.exit_code == 0)
    expect run_command("{options} {have} --plies most") == outcomes[max(most, 1) - 1]

    limit = limit_on_plies(options, most)
    for outcome in outcomes[most..] {
      expect outcome.exit_code == 1 and outcome.stderr.cut_text(". At most ").1 == limit
    }

    if most > 0 { return }

    // More plies are refused for the same reason as one, unless that's a hank that's too short.
    if outcomes[0].stderr.starts_with("collar: too tight") {
      expect outcomes.all(outcome => outcome.stderr.starts_with("collar: too tight"))
    } else if have == "" or not outcomes[0].stderr.starts_with("collar: too short") {
      expect outcomes.all(outcome => outcome == outcomes[0])
    }
  })
}

// ---- The picture ----

test "saves the picture, and prints the same sheet" with scenarios {
  with_tool(() => {
    expect run_command("-d 20 -w 24 -c 6 --leads 3 --bights 4 --svg knot.svg") == whole_sheet("3x4")
    svg = read_file("knot.svg") else panic("the picture wasn't saved")
    expect svg.starts_with("<svg") and svg.contains("3 leads, 4 bights")
  })
}

test "the picture of several plies has the sheet's title, and says which is ply 1" with scenarios {
  with_tool(() => {
    expect run_command("-d 32 -w 40 -c 4 --plies 4 --svg four.svg").exit_code == 0
    svg = read_file("four.svg") else panic("the picture wasn't saved")
    expect svg.contains("<title>Turk&#39;s head: 3 leads, 2 bights, 4 plies</title>")
    expect svg.contains("Ply 1 is the red cord, nearest the top edge.")

    expect run_command("-d 32 -w 40 -c 4 --plies most --svg most.svg").exit_code == 0
    expect read_file("most.svg") == svg
  })
}

test "the picture of a steep knot says to set the pins by the sheet" with scenarios {
  with_tool(() => {
    printed = run_command("-d 25 -w 200 -c 3 --leads 3 --svg knot.svg").stdout
    expect printed.contains("194.0 mm apart")
    svg = read_file("knot.svg") else panic("the picture wasn't saved")
    expect svg.contains(">Not a template: set the pins by the sheet's distances.</text>")
  })
}

test "a refused design saves nothing" with scenarios {
  with_tool(() => {
    expect run_command("-d 32 -w 10 -c 4 --svg knot.svg").exit_code == 1
    expect read_file("knot.svg") is none
  })
}

test "an old picture outlives a refused design, and is replaced by one that fits" with scenarios {
  with_tool(() => {
    write_file("knot.svg", "last year's")
    expect run_command("-d 32 -w 10 -c 4 --svg knot.svg").exit_code == 1
    expect read_file("knot.svg") == "last year's"
    expect run_command("-d 32 -w 40 -c 4 --svg knot.svg").exit_code == 0
    expect read_file("knot.svg") is some(svg) and svg.starts_with("<svg")
  })
}

test "reports a picture that can't be saved" with scenarios {
  with_tool(() => {
    expect run_command("-d 32 -w 40 -c 4 --svg nowhere/knot.svg") == CommandResult {
      exit_code: 3,
      stderr: "collar: \"nowhere/knot.svg\": no such file or folder\n",
    }
  })
}
