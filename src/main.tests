// These run the real main on a simulated machine.
import file_details
import server/scenarios { CommandResult, check_concurrent, power_loss, read_file, run_command }
import ./pattern { Crease }
import ./pictures
import ./samples { accepted_design }

fn with_tool(scene: fn()) {
  scenarios.run(main, autostart: false, files: [("taken", "mine\n")], scene)
}

// The summary.

fn summary(title: Str, counts: Str, folded: Str, layers: Int, width: Int = 180) -> CommandResult {
  CommandResult {
    stdout: """
      {title}
      creases.svg: {counts}, on a sheet {width} mm wide
      backlit.svg: folds to {folded} mm, up to {layers} layers thick
      Locally foldable only: each vertex folds flat, but layers might still collide.

      """,
  }
}

test "a design is saved and summed up" with scenarios {
  title = "square (4.4.4.4), shrink 80%, twist 30°"
  with_tool(() => {
    expect run_command("fold square --shrink 80 --twist 30 --repeats 1 --out new/one")
      == summary(title, "6 mountains and 6 valleys", "132 by 132", 9)
    expect read_file("new/one/creases.svg")?.contains(`class="mountain"`) == true
    expect read_file("new/one/backlit.svg")?.contains(`class="paper"`) == true
  })
}

test "the summary keeps the fractions of a shrink and a twist" with scenarios {
  title = "triangle (3.3.3.3.3.3), shrink 87.8%, twist -27.2°"
  with_tool(() => {
    expect run_command("fold triangle -s 87.8 -t -27.2 -r 1 -o out")
      == summary(title, "3 mountains and 3 valleys", "180 by 157", 2)
  })
}

test "plain pleats are summed up, from the narrowest to a single stack" with scenarios {
  (shrink, repeats, count, size, layers) =
    each((10, 5, "110", 148, 9), (10, 36, "5,256", 144, 9), (50, 3, "42", 30, 36))
  title = "square (4.4.4.4), shrink {shrink}%, twist 0°"
  with_tool(() => {
    expect run_command("fold square -s {shrink} -t 0 -r {repeats} -o out")
      == summary(title, "{count} mountains and {count} valleys", "{size} by {size}", layers)
  })
}

test "a design whose first directions collide is summed up with those that stack" with scenarios {
  (options, wanted) = each(
    (
      "square -t 15 -r 4",
      summary(
        "square (4.4.4.4), shrink 40%, twist 15°",
        "72 mountains and 72 valleys",
        "78 by 78",
        17,
      ),
    ),
    (
      "truncated-square -t 18",
      summary(
        "truncated-square (4.8.8), shrink 40%, twist 18°",
        "332 mountains and 328 valleys",
        "80 by 80",
        17,
      ),
    ),
    (
      "trihexagonal -s 70 -t -35 -r 7 --sheet square",
      summary(
        "trihexagonal (3.6.3.6), shrink 70%, twist -35°",
        "710 mountains and 710 valleys",
        "116 by 118",
        7,
      ),
    ),
  )

  with_tool(() => { expect run_command("fold {options} -o out") == wanted })
}

test "the summary gives the chosen width, and the size that it folds to" with scenarios {
  square = "square (4.4.4.4), shrink 40%, twist 30°"
  (options, title, mountains, valleys, width, size, layers) = each(
    ("square --width 450", square, 112, 108, 450, "300 by 300", 7),
    ("square --width 180", square, 112, 108, 180, "120 by 120", 7),
    ("hexagon -r 3 -w 150", "hexagon (6.6.6), shrink 40%, twist 30°", 48, 54, 150, "97 by 87", 5),
    (
      "truncated-trihexagonal -s 50 -t 25 -r 3 -w 700",
      "truncated-trihexagonal (4.6.12), shrink 50%, twist 25°",
      264,
      258,
      700,
      "318 by 288",
      13,
    ),
    (
      "square -t 15 -r 4 -w 50",
      "square (4.4.4.4), shrink 40%, twist 15°",
      72,
      72,
      50,
      "22 by 22",
      17,
    ),
  )

  with_tool(() => {
    expect run_command("fold {options} -o out")
      == summary(title, "{mountains} mountains and {valleys} valleys", size, layers, width)
  })
}

// A hexagon of 180 by 156 mm, with just the tips of two corners folded in.
test "the folded size is the width and then the height" with scenarios {
  with_tool(() => {
    expect run_command("fold square -s 0.3 -t 0 -r 1 --sheet hexagon -o out").stdout
      .contains("folds to 179 by 156 mm")
  })
}

// The options.

fn expect_saved(design: Design) {
  pattern = design.pattern()
  expect read_file("out/creases.svg") == crease_view.draw(design.title(), pattern, design.width)
  expect read_file("out/backlit.svg") == Backlit(pattern).draw(design.title())
}

test "the saved pictures are those of the design that was asked for" (seed: u64) with scenarios {
  design = accepted_design(seed)
  name = design.tiling.title()
  options = "-s {design.shrink} -t {design.turn} -r {design.repeats} --sheet {design.shape}"
  with_tool(() => {
    run = run_command("fold {name} {options} -w {design.width} -o out")
    expect run.exit_code == 0
    expect run.stdout.starts_with(
      "{name} ({design.tiling.polygons}), shrink {design.shrink}%, twist {design.turn}°\n"
    )
    expect_saved(design)
  })
}

test "options that are left out have the defaults in README.md" with scenarios {
  (tiling, shape) = each((Tiling.square, Shape.square), (Tiling.hexagon, Shape.hexagon))
  with_tool(() => {
    expect run_command("fold {tiling} -o out").exit_code == 0
    expect_saved(Design { tiling, shrink: 40.0, turn: 30.0, repeats: 5, shape })
  })
}

test "every tiling folds with the default settings" with scenarios {
  name = each(Tiling.all).title()
  with_tool(() => {
    expect run_command("fold {name} -r 2 -o out").stdout.starts_with("{name} (")
  })
}

fn saved_creases(folder: Str) -> List<Crease> {
  pictures.creases(pictures.elements(read_file("{folder}/creases.svg") else panic("not saved")))
}

test "wider paper gets the same mountains and valleys, and the same view" (seed: u64)
    with scenarios {
  design = accepted_design(seed)
  wider = 700 - Int(seed % 651) % (701 - design.width)
  options = "-s {design.shrink} -t {design.turn} -r {design.repeats} --sheet {design.shape}"
  with_tool(() => {
    for paper in ["-w {design.width} -o small", "-w {wider} -o large"] {
      expect run_command("fold {design.tiling.title()} {options} {paper}").exit_code == 0
    }

    expect read_file("small/backlit.svg") == read_file("large/backlit.svg")

    (small, large) = (saved_creases("small"), saved_creases("large"))
    expect small.map(crease => crease.direction) == large.map(crease => crease.direction)
    ratio = F64(design.width) / F64(wider)
    for i, crease in small {
      expect (crease.line.from - large[i].line.from * ratio).length() < 2e-6
      expect (crease.line.to - large[i].line.to * ratio).length() < 2e-6
    }
  })
}

test "a number that's out of range is a usage error" with scenarios {
  option = each("-s 0", "-s 100", "-s -5", "-s nan", "-t 181", "-t inf", "-r 0", "--sheet round")
  with_tool(() => {
    expect run_command("fold square {option} -o out").exit_code == 2
    expect read_file("out/creases.svg") is none
  })
}

test "a width has to be a whole number from 50 to 700" with scenarios {
  width = each("49", "701", "150.5", "150.0", "0", "-150", "1e2", "150mm", "99999999999999999999")
  with_tool(() => {
    run = run_command("fold square --width {width} -o out")
    expect run.exit_code == 2 and run.stdout == "" and run.stderr.contains("width")
    expect read_file("out/creases.svg") is none
  })
}

test "the help gives the width, which only fold takes" with scenarios {
  with_tool(() => {
    expect run_command("fold --help").stdout.contains("-w, --width MM")
    expect run_command("list --width 150").exit_code == 2
  })
}

// Saving the pictures.

test "a folder is saved to however it's spelled, and whether or not it exists" with scenarios {
  folder = each("out/.", "out/./", "out/", "out/./.", "out//.", "./out/.")
  is_there = each(false, true)
  design = Design { tiling: :square, shrink: 40.0, turn: 30.0, repeats: 5, shape: :square }
  title = "square (4.4.4.4), shrink 40%, twist 30°"
  with_tool(() => {
    if is_there {
      expect run_command("fold hexagon -r 1 -o out").exit_code == 0
    }

    expect run_command("fold square -o {folder}")
      == summary(title, "112 mountains and 108 valleys", "120 by 120", 7)
    expect_saved(design)
  })
}

test "a file that's in the folder's place is reported, and left alone" with scenarios {
  with_tool(() => {
    run = run_command("fold square -o taken")
    expect run.exit_code == 3 and run.stdout == "" and run.stderr.contains("taken")
    expect read_file("taken") == "mine\n"
  })
}

fn saved_title(name: Str) -> Text? {
  picture = try read_file("out/{name}.svg")
  pictures.elements(picture).first_where(part => part.name == "title")?.text
}

test "a link in place of a picture never leads a save to another file" with scenarios {
  (name, exit_code) = each(("creases", 3), ("backlit", 0))
  with_tool(() => {
    expect run_command("fold hexagon -r 1 -o out/best").exit_code == 0
    if name == "creases" {
      file_details.make_symlink("best/creases.svg", "out/creases.svg")
    } else {
      file_details.make_symlink("best/backlit.svg", "out/backlit.svg")
    }

    run = run_command("fold square -r 1 -o out")
    expect saved_title("best/{name}") == "hexagon (6.6.6), shrink 40%, twist 30°"
    expect run.exit_code == exit_code
  })
}

test "a run that fails or is cut short leaves no view of another design" with scenarios {
  with_tool(() => {
    expect run_command("fold square -r 1 -t 20 -o out").exit_code == 0
    var code = 0
    simulate(() => {
      code = run_command("fold square -r 1 -t 40 -o out").exit_code
    })

    power_loss()

    expect saved_title("creases") is not none
    expect saved_title("backlit") is none or saved_title("backlit") == saved_title("creases")
    if code == 0 {
      expect saved_title("backlit") == "square (4.4.4.4), shrink 40%, twist 40°"
    }
  })
}

test "two runs at once leave both pictures of the same design" with scenarios {
  with_tool(
    () => check_concurrent("fold square -r 1 -t 20 -o out", "fold square -r 1 -t 40 -o out")
  )
}

// The list of tilings.

test "list has a line for each tiling" with scenarios {
  set_time_limit(120s)
  with_tool(() => {
    printed = run_command("list --shrink 50").stdout
    expect printed.lines().size == 12
    expect printed.starts_with("""
      tiling                  polygons     twists at shrink 50%
      triangle                3.3.3.3.3.3  16° to 58° either way
      square                  4.4.4.4      0° to 58° either way
      """)
  })
}

test "list suggests no twist whose pleats are too narrow" with scenarios {
  set_time_limit(120s)
  with_tool(() => {
    expect run_command("list").stdout == """
      tiling                  polygons     twists at shrink 40%
      triangle                3.3.3.3.3.3  13° to 51° either way
      square                  4.4.4.4      0° to 51° either way
      hexagon                 6.6.6        13° to 50° either way
      trihexagonal            3.6.3.6      13° to 50° either way
      truncated-square        4.8.8        18° to 49° either way
      truncated-hexagonal     3.12.12      29° to 48° either way
      rhombitrihexagonal      3.4.6.4      13° to 49° either way
      truncated-trihexagonal  4.6.12       20° to 47° either way
      snub-square             3.3.4.3.4    13° to 49° either way
      snub-hexagonal          3.3.3.3.6    13° to 48° either way
      elongated-triangular    3.3.3.4.4    13° to 49° either way

      """
  })
}

test "list suggests no twist whose layers would collide" with scenarios {
  set_time_limit(120s)
  with_tool(() => {
    expect run_command("list -s 60").stdout == """
      tiling                  polygons     twists at shrink 60%
      triangle                3.3.3.3.3.3  19° to 64° either way
      square                  4.4.4.4      0° to 64° either way
      hexagon                 6.6.6        19° to 63° either way
      trihexagonal            3.6.3.6      19° to 62° either way
      truncated-square        4.8.8        29° to 61° either way
      truncated-hexagonal     3.12.12      40° to 59° either way
      rhombitrihexagonal      3.4.6.4      19° to 61° either way
      truncated-trihexagonal  4.6.12       29° to 57° either way
      snub-square             3.3.4.3.4    19° to 62° either way
      snub-hexagonal          3.3.3.3.6    19° to 61° either way
      elongated-triangular    3.3.3.4.4    19° to 62° either way

      """
  })
}

// With five repeats the square's pleats are 0.504 mm across, and a twist of 1° makes that 0.499.
test "list assumes the default repeats, and says where no twist works" with scenarios {
  with_tool(() => {
    expect run_command("list -s 1.4") == CommandResult {
      stdout: """
        tiling                  polygons     twists at shrink 1.4%
        triangle                3.3.3.3.3.3  none in whole degrees
        square                  4.4.4.4      0° either way
        hexagon                 6.6.6        none in whole degrees
        trihexagonal            3.6.3.6      none in whole degrees
        truncated-square        4.8.8        none in whole degrees
        truncated-hexagonal     3.12.12      none in whole degrees
        rhombitrihexagonal      3.4.6.4      none in whole degrees
        truncated-trihexagonal  4.6.12       none in whole degrees
        snub-square             3.3.4.3.4    none in whole degrees
        snub-hexagonal          3.3.3.3.6    none in whole degrees
        elongated-triangular    3.3.3.4.4    none in whole degrees

        """,
    }
  })
}

// Refusals, in the order of their reasons.

fn expect_refused(options: Str, message: Str) {
  with_tool(() => {
    expect run_command("fold {options} -o out")
      == CommandResult { exit_code: 1, stderr: "twistfold: {message}\n" }
    expect read_file("out/creases.svg") is none and read_file("out/backlit.svg") is none
  })
}

test "a refusal of crossing creases gives the limit for that shrink" with scenarios {
  (options, limit, twists) = each(
    ("square -s 50 -t -60", "60.00°", "0° to 58°"),
    ("square -s 95 -t 88", "87.13°", "0° to 71°"),
    ("square -t 60 -w 700", "53.13°", "0° to 52°"),
    ("truncated-square -t 60", "53.13°", "18° to 49°"),  // Less would collide.
  )

  expect_refused(
    options,
    "at this shrink, creases cross once the twist reaches {limit}. Try a twist of {twists} either way.",
  )
}

test "a refusal of narrow pleats gives the twists, repeats and paper that fit" with scenarios {
  set_time_limit(120s)
  (options, advice) = each(
    (
      "square -t 52",
      "Try a twist of 0° to 51° either way. At most 4 repeats would fit. It would fit on paper 210 mm wide.",
    ),
    (
      "square -t 51 -w 50",
      "Try a twist of 0° to 48° either way. At most 2 repeats would fit. It would fit on paper 111 mm wide.",
    ),
    (
      "truncated-trihexagonal -t 47 -w 150",
      "Try a twist of 20° to 45° either way. At most 4 repeats would fit. It would fit on paper 177 mm wide.",
    ),
    ("square -t 53", "Try a twist of 0° to 51° either way."),
    ("square -s 10 -t 0 -r 37", "At most 36 repeats would fit. It would fit on paper 185 mm wide."),
    (
      "square -s 10 -t 0 -r 140",
      "At most 36 repeats would fit. It would fit on paper 700 mm wide.",
    ),
    (
      "truncated-trihexagonal -r 60",
      "At most 21 repeats would fit. It would fit on paper 504 mm wide.",
    ),
    ("square -s 10 -t 0 -r 141", "At most 36 repeats would fit."),
    ("square -s 0.3 -t 0", "At most 1 repeat would fit."),
    ("hexagon -r 100000", "At most 58 repeats would fit."),
    ("square -s 50 -t 0 -r {Int.max_value()}", "At most 180 repeats would fit."),
    ("square -s 50 -t 0 -r 701 -w 700", "At most 700 repeats would fit."),
    ("triangle -s 98 -t 60 -w 60", "It would fit on paper 258 mm wide."),
  )

  expect_refused(options, "some creases would be less than 0.5 mm apart. {advice}")
}

test "narrow pleats that no one change would mend get list's twists, or another shrink"
    with scenarios {
  (options, advice) = each(
    // With fewer repeats, the first would have no directions and the second would collide.
    ("hexagon -t 5 -r 200", "With 5 repeats on 180 mm, try a twist of 13° to 50° either way."),
    (
      "truncated-square -t 10 -r 100",
      "With 5 repeats on 180 mm, try a twist of 18° to 49° either way.",
    ),
    ("square -s 0.1 -t 0", "Try a shrink nearer 50."),
    ("square -s 0.2 -t 0", "Try a shrink nearer 50."),
  )

  expect_refused(options, "some creases would be less than 0.5 mm apart. {advice}")
}

test "a refusal for want of directions gives the twists that have some" with scenarios {
  expect_refused(
    "hexagon -t 5",
    "no mountains and valleys pass the local folding tests at so small a twist. Try a twist of 13° to 50° either way.",
  )
}

test "a refusal of colliding layers gives only twists that stack" with scenarios {
  set_time_limit(120s)
  (options, advice) = each(
    ("truncated-square -t 17", "Try a twist of 18° to 49° either way."),
    ("truncated-trihexagonal -s 60 -t -20 -r 1", "Try a twist of 29° to 64° either way."),
    ("truncated-trihexagonal -s 50 -t 0", "Try a twist of 25° to 52° either way."),
    (
      "truncated-trihexagonal -s 50 -t 0 -r 30",
      "With 5 repeats on 180 mm, try a twist of 25° to 52° either way.",
    ),
  )

  expect_refused(options, "the layers would collide at this shrink and twist. {advice}")
}

test "a refusal of a blank sheet gives only twists that crease it" with scenarios {
  (options, advice) = each(
    ("-s 90 -t 45", "With 5 repeats on 180 mm, try a twist of 28° to 76° either way."),
    ("-s 80 -t 75", "Try a twist of 25° to 69° either way."),
  )

  expect_refused("triangle {options} -r 1", "no crease would fall on the sheet. {advice}")
}

test "a refusal leaves the last design's pictures alone" with scenarios {
  with_tool(() => {
    expect run_command("fold square -o out").exit_code == 0
    before = read_file("out/creases.svg")
    expect run_command("fold square -t 60 -o out") == CommandResult {
      exit_code: 1,
      stderr: "twistfold: at this shrink, creases cross once the twist reaches 53.13°. Try a twist of 0° to 51° either way.\n",
    }

    expect read_file("out/creases.svg") == before
  })
}

test "the twists and repeats that are advised for 50 and 700 mm fold on that paper" with scenarios {
  options = each("-t 48 -w 50", "-t 51 -r 2 -w 50", "-t 52 -w 700")
  with_tool(() => {
    expect run_command("fold square {options} -o out").exit_code == 0
  })
}
