// These tests run the real main on a simulated machine. They go by subject: printing and saving,
// random numbers, refusals, hints, and a chosen town.
import server/scenarios { CommandResult, read_file, run_command, write_file }
import ./model_steps

fn with_tool(scene: fn()) { scenarios.run(main, autostart: false, scene) }

fn printing(lines: Str) -> CommandResult { CommandResult { stdout: "{lines}\n" } }

fn puzzle_svg(seed: u64, count: TownCount) -> Text {
  pages.puzzle_page(edition.of(seed, count).question)
}

// The tests save the puzzle as p.svg, and the key as k.svg.
fn check_saved(made: Edition) {
  expect read_file("p.svg") == pages.puzzle_page(made.question)
  expect read_file("k.svg") == pages.key_page(made)
}

fn is_nothing_saved() -> Bool { read_file("p.svg") is none and read_file("k.svg") is none }

// The number of the puzzle whose page or hints were printed.
fn number_in(printed: Str) -> u64 {
  after = printed.cut_text("No. ").1 else panic("no number was printed")
  after.cut('<').0.cut(' ').0.to_u64() else panic("that's not a number")
}

// Printing and saving

test "the puzzle is printed, or saved if a file is named" with scenarios {
  with_tool(() => {
    expect run_command("--seed 3") == CommandResult { stdout: puzzle_svg(3, 8) }
    expect run_command("-s 3 -n 5 -o p.svg") == CommandResult {}
    expect read_file("p.svg") == puzzle_svg(3, 5)
  })
}

test "the key is saved for the same puzzle" with scenarios {
  with_tool(() => {
    expect run_command("-s 3 --key k.svg") == CommandResult { stdout: puzzle_svg(3, 8) }
    expect read_file("k.svg") == pages.key_page(edition.of(3, 8))
  })
}

test "a puzzle and its key are saved, with any grade and chosen town" with scenarios {
  with_tool(() => {
    (options, made) = each(
      ("--seed 2211", edition.of(2211, 8)),
      ("--towns 10 --seed 7 --grade easy", edition.of(7, 10, :easy)),
      ("--towns 10 --seed 78 --grade hard", edition.of(78, 10, :hard)),
      ("--towns 5 --seed 1 --label E", edition.of(1, 5, chosen: 4)),
    )

    expect run_command("{options} --out p.svg --key k.svg") == CommandResult {}
    check_saved(made)
  })
}

test "files that are already there are replaced" with scenarios {
  with_tool(() => {
    for file in ["p.svg", "k.svg"] { write_file(file, "longer than a page ".repeat(2000)) }

    expect run_command("-s 3 -n 5 -o p.svg -k k.svg") == CommandResult {}
    check_saved(edition.of(3, 5))
  })
}

test "a file that can't be saved is reported" with scenarios {
  with_tool(() => {
    expect run_command("-o nowhere/p.svg") == CommandResult {
      exit_code: 1,
      stderr: "airships: \"nowhere/p.svg\": no such file or folder\n",
    }
  })
}

test "the puzzle stays if its key can't be saved, and there's no key without its puzzle"
    with scenarios {
  with_tool(() => {
    expect run_command("-s 3 -n 5 -o p.svg -k nowhere/k.svg") == CommandResult {
      exit_code: 1,
      stderr: "airships: \"nowhere/k.svg\": no such file or folder\n",
    }

    expect read_file("p.svg") == puzzle_svg(3, 5)

    expect run_command("-s 3 -n 5 -o nowhere/p.svg -k k.svg").exit_code == 1
    expect read_file("k.svg") is none
  })
}

test "no hints are printed if a page can't be saved" with scenarios {
  with_tool(() => {
    failed = run_command(
      each(
        "-n 5 --hints -o nowhere/page.svg",
        "-n 5 --hints -k nowhere/page.svg",
        "--seed 1 --hints --out nowhere/p.svg",
      )
    )

    expect failed.exit_code == 1 and failed.stdout == "" and failed.stderr.contains("nowhere")
  })
}

// Random numbers

test "a random puzzle can be made again from the number on its page" with scenarios {
  with_tool(() => {
    first = run_command("-n 6")
    expect run_command("-n 6 --seed {number_in(first.stdout)}") == first
  })
}

test "with no number, each run makes another puzzle, and its key is for that one" with scenarios {
  with_tool(() => {
    var seeds = Set<u64>()
    for _ in 0..5 {
      printed = run_command("-n 5 -k k.svg").stdout
      seed = number_in(printed)
      expect printed == puzzle_svg(seed, 5)
      expect read_file("k.svg") == pages.key_page(edition.of(seed, 5))
      seeds.add(seed)
    }

    expect seeds.size == 5
  })
}

test "hints for a random puzzle have its number, and its key can be saved alone" with scenarios {
  with_tool(() => {
    printed = run_command("-n 6 --hints -k k.svg").stdout
    seed = number_in(printed)
    expect printed == hints.text(edition.of(seed, 6))
    expect read_file("k.svg") == pages.key_page(edition.of(seed, 6))
  })
}

// Two in three of these puzzles can't take the label.
test "with no number, one is found that keeps its grade with the chosen town" with scenarios {
  with_tool(() => {
    for _ in 0..8 {
      first = run_command("-n 6 -g hard --label A --hints")
      seed = number_in(first.stdout)
      expect first.stdout.lines()[1] == "Grade: hard" and not first.stdout.contains("A at")
      expect run_command("-n 6 -g hard --label A --hints -s {seed}") == first
    }
  })
}

// Refusals

test "a wrong option is refused" with scenarios {
  with_tool(() => {
    refused = run_command(each("-n 3", "-n 11", "-n many", "--seed -1", "extra"))
    expect refused.exit_code == 2 and refused.stdout == "" and refused.stderr != ""
  })
}

test "a number that's out of range is refused in its option's name" with scenarios {
  with_tool(() => {
    (options, wrong) =
      each(("--towns 11 --seed 1", "--towns"), ("--seed 18446744073709551616", "--seed"))
    refused = run_command(options)
    expect refused.exit_code == 2 and refused.stdout == "" and refused.stderr.contains(wrong)
  })
}

test "with no grade, a wrong count of towns is refused as such" with scenarios {
  with_tool(() => {
    expect run_command("-n {each(3, 11)}")
      == CommandResult { exit_code: 2, stderr: "airships: --towns must be 4 to 10 (see --help)\n" }
  })
}

test "a grade is refused with too few towns or another word, and nothing is written"
    with scenarios {
  with_tool(() => {
    wrong = each(
      "--towns 5 --seed 7 --grade easy",
      "--seed 7 -g fiendish",
      "-n 4 -g hard",
      "-n 3 -g medium",
      "-g beyond_hard",
      "-g beyond-hard",
    )

    refused = run_command(wrong + each("", " --hints -o p.svg -k k.svg"))
    expect refused.exit_code == 2 and refused.stdout == "" and refused.stderr.contains("--grade")
    expect is_nothing_saved()
  })
}

test "the key isn't saved over the puzzle" with scenarios {
  with_tool(() => {
    options = each("-o p.svg -k p.svg", "-o p.svg -k ./p.svg", "--seed 1 --out p.svg --key ./p.svg")
    expect run_command(options) == CommandResult {
      exit_code: 2,
      stderr: "airships: the puzzle and the key need separate files (see --help)\n",
    }

    expect read_file("p.svg") is none
  })
}

test "a label that's no town's initial is refused, and nothing is written" with scenarios {
  with_tool(() => {
    wrong = each(
      "--towns 6 --seed 1 --label G",
      "--towns 10 --seed 1 --label Amber --hints",
      "-n 10 --label K",
      "--label i",
      "--label AB",
      "--label 1",
      "--label É",
      "--label=",
      "--label A --label Z",
    )

    expect run_command(wrong + each("", " -o p.svg -k k.svg")) == CommandResult {
      exit_code: 2,
      stderr: "airships: --label must be the initial of a town in this puzzle (see --help)\n",
    }

    expect is_nothing_saved()
  })
}

const label_refusal = CommandResult {
  exit_code: 2,
  stderr: "airships: --label would make this puzzle easier than its grade: try another town, or another number, which may rename the towns (see --help)\n",
}

test "a label that would make a graded puzzle easier is refused, with a warning, and nothing is written"
    with scenarios {
  with_tool(() => {
    options = each(
      "-n 6 -s 1 -g hard --label A",
      "-n 6 -s 1 -g hard --label A --hints -o p.svg -k k.svg",
      "--towns 6 --seed 1 --grade hard --label c --hints",
      "--towns 6 --seed 8 --grade hard --label A --out p.svg --key k.svg",
    )

    earlier: Text? = if each(false, true) { "an earlier page" } else { none }
    if earlier is some(page) { write_file("p.svg", page) }

    expect run_command(options) == label_refusal
    expect read_file("p.svg") == earlier and read_file("k.svg") is none
  })
}

test "any label either keeps the towns' names and the grade, or gets that warning" with scenarios {
  set_time_limit(120s)
  with_tool(() => {
    (seed, level) = (u64(each(0..3)), each(Level.all))
    for name in names.for_seed(seed, level)[..6] {
      ran = run_command("-n 6 -s {seed} -g {level.name} --label {name[..1]}")
      if ran.exit_code == 0 {
        // It's named in the tangle, and again on the map.
        expect ran.stdout.count(">{name}<") == 2 and ran.stdout.contains("flights · {level.name}")
      } else {
        expect ran == label_refusal
      }
    }
  })
}

// Hints

test "the hints for four towns are a worked example" with scenarios {
  with_tool(() => {
    expect run_command("--towns 4 --seed 0 --hints") == printing("""
      No. 0 · 4 towns · 5 flights
      Grade: medium
      B at 3? Then no tower for D.
      So B at 4.
      D at 3: its only tower.
      """)
  })
}

test "a failed choice is shown with the steps that it forces" with scenarios {
  with_tool(() => {
    expect run_command("--towns 5 --seed 1 --hints") == printing("""
      No. 1 · 5 towns · 8 flights
      Grade: medium
      D at 4? Then C at 2, no tower for E.
      D at 5? Then E at 2, no tower for C.
      So D at 2.
      C at 5? Then no tower for E.
      So C at 4.
      E at 5: its only tower.
      """)
  })
}

test "a step with four choices makes a puzzle hard" with scenarios {
  with_tool(() => {
    expect run_command("--towns 6 --seed 1 --hints") == printing("""
      No. 1 · 6 towns · 10 flights
      Grade: hard
      C at 3? Then F at 5, D at 4, no tower for E.
      C at 4? Then no tower for D.
      C at 6? Then F at 5, no tower for D.
      So C at 5.
      D at 4? Then no tower for E.
      D at 6? Then no tower for F.
      So D at 3.
      E at 6? Then no tower for F.
      So E at 4.
      F at 6: its only tower.
      """)
  })
}

test "a step can be about a tower, and the key is used where no step is allowed" with scenarios {
  with_tool(() => {
    expect run_command("--towns 7 --seed 1 --hints") == printing("""
      No. 1 · 7 towns · 11 flights
      Grade: beyond hard
      A at 4? Then no tower for D.
      D at 4? Then no tower for A.
      E at 4? Then no tower for A.
      G at 4? Then no tower for A.
      So F at 4.
      The key has A at 3.
      E at 5? Then no town for 7.
      So E at 7.
      D at 5? Then no tower for G.
      So D at 1.
      G at 5: its only tower.
      """)
  })
}

test "a graded puzzle's hints begin with its page's foot, and have the same grade" with scenarios {
  with_tool(() => {
    level = each(Level.all)
    solved = graded.make(7, 8, level)
    foot = "No. 7 · 8 towns · {solved.puzzle.routes.size} flights · {level.name}"
    working = model_steps.work_out(solved.puzzle, solved.answer).lines.join("\n")
    expect run_command("-s 7 -g {level.name}").stdout.contains(">{foot}</text>")
    expect run_command("-s 7 -g {level.name} --hints")
      == printing("{foot}\nGrade: {level.name}\n{working}")
  })
}

test "the largest number has hints like any other" with scenarios {
  with_tool(() => {
    expect run_command("--towns 6 --seed 18446744073709551615 --grade medium --hints")
      == printing("""
        No. 18446744073709551615 · 6 towns · 10 flights · medium
        Grade: medium
        A at 2? Then no tower for C.
        A at 3? Then no tower for C.
        So A at 1.
        C at 2? Then no tower for F.
        So C at 3.
        F at 2: its only tower.
        """)
  })
}

test "with hints, the puzzle and its key are still saved" with scenarios {
  with_tool(() => {
    expect run_command("--towns 10 --seed 1 --hints --out p.svg --key k.svg") == printing("""
      No. 1 · 10 towns · 20 flights
      Grade: beyond hard
      The key has A at 6.
      The key has C at 1.
      G at 2? Then no tower for H.
      G at 4? Then D at 9, no tower for H.
      G at 8? Then F at 10, no tower for I.
      G at 9? Then F at 10, I at 8, no tower for J.
      G at 10? Then no town for 8.
      So G at 5.
      F at 10: its only tower.
      I at 8: the only town that fits.
      J at 9: its only tower.
      D at 2? Then no tower for H.
      So D at 4.
      H at 2: its only tower.
      """)

    check_saved(edition.of(1, 10))
  })
}

test "a small puzzle's hints and pages come from one run too, with a grade or without"
    with scenarios {
  with_tool(() => {
    expect run_command("--towns 6 --seed 3763 --hints --out p.svg --key k.svg") == printing("""
      No. 3763 · 6 towns · 9 flights
      Grade: hard
      A at 1? Then E at 3, no tower for D.
      A at 2? Then D at 6, no tower for E.
      A at 6? Then E at 2, no tower for D.
      So A at 3.
      E at 2? Then no town for 1.
      So E at 1.
      D at 2: its only tower.
      F at 6: its only tower.
      """)
    check_saved(edition.of(3763, 6))

    expect run_command("--towns 6 --seed 1415 --grade hard --hints --out p.svg --key k.svg")
      == printing("""
        No. 1415 · 6 towns · 10 flights · hard
        Grade: hard
        A at 2? Then no tower for B.
        A at 4? Then B at 2, no town for 5.
        A at 6? Then C at 5, no tower for B.
        So A at 5.
        C at 6: its only tower.
        B at 4? Then no tower for E.
        So B at 2.
        E at 4: its only tower.
        """)
    check_saved(edition.of(1415, 6, :hard))

    expect run_command("--towns 4 --seed 58 --hints --out p.svg --key k.svg") == printing("""
      No. 58 · 4 towns · 5 flights
      Grade: medium
      B at 1? Then no tower for D.
      So B at 2.
      D at 1: its only tower.
      """)
    check_saved(edition.of(58, 4))
  })
}

// A chosen town

test "a chosen town starts placed in the hints, and is named in their first line" with scenarios {
  with_tool(() => {
    expect run_command("--towns 5 --seed 1 --label C --hints") == printing("""
      No. 1 · 5 towns · 8 flights · C labeled
      Grade: medium
      D at 5? Then no tower for E.
      So D at 2.
      E at 5: its only tower.
      """)
  })
}

test "a small letter is printed as a capital" with scenarios {
  with_tool(() => {
    expect run_command("--towns 7 --seed 1 --label f --hints") == printing("""
      No. 1 · 7 towns · 11 flights · F labeled
      Grade: beyond hard
      The key has A at 3.
      E at 5? Then no town for 7.
      So E at 7.
      D at 5? Then no tower for G.
      So D at 1.
      G at 5: its only tower.
      """)
  })
}

// Without the label, this one is hard.
test "an ungraded puzzle's hints give the grade that it has with the chosen town" with scenarios {
  with_tool(() => {
    expect run_command("-n 6 -s 1 --label C --hints") == printing("""
      No. 1 · 6 towns · 10 flights · C labeled
      Grade: medium
      D at 4? Then no tower for E.
      D at 6? Then no tower for F.
      So D at 3.
      E at 6? Then no tower for F.
      So E at 4.
      F at 6: its only tower.
      """)
  })
}

test "a chosen town can spare an ungraded puzzle's hints from quoting the key" with scenarios {
  with_tool(() => {
    expect run_command("--seed 5 --label B --hints") == printing("""
      No. 5 · 8 towns · 13 flights · B labeled
      Grade: hard
      C at 7? Then no tower for G.
      E at 7? Then no tower for C.
      F at 7? Then G at 5, no tower for C.
      H at 7? Then G at 5, no tower for C.
      So G at 7.
      C at 1? Then no tower for E.
      C at 2? Then H at 5, no tower for F.
      C at 5? Then no tower for H.
      So C at 4.
      E at 2? Then no town for 1.
      So E at 1.
      F at 5? Then no tower for H.
      So F at 2.
      H at 5: its only tower.
      """)
  })
}

test "with four towns, a chosen town leaves just one step" with scenarios {
  with_tool(() => {
    expect run_command("--towns 4 --seed 0 --label D --hints") == printing("""
      No. 0 · 4 towns · 5 flights · D labeled
      Grade: easy
      B at 4: its only tower.
      """)
  })
}

test "a chosen town comes after the grade, and is on both saved pages" with scenarios {
  with_tool(() => {
    options = "--towns 10 --seed 7 --grade easy --label B --hints --out p.svg --key k.svg"
    expect run_command(options) == printing("""
      No. 7 · 10 towns · 19 flights · easy · B labeled
      Grade: easy
      C at 8: its only tower.
      E at 2: its only tower.
      J at 3: its only tower.
      G at 1: its only tower.
      """)

    check_saved(edition.of(7, 10, :easy, chosen: 1))
  })
}

test "a medium puzzle can take a label that leaves it medium" with scenarios {
  with_tool(() => {
    expect run_command("--seed 7 --grade medium --label C --hints") == printing("""
      No. 7 · 8 towns · 13 flights · medium · C labeled
      Grade: medium
      G at 2? Then no town for 1.
      So G at 7.
      B at 2? Then no town for 6.
      So B at 6.
      H at 2: its only tower.
      D at 1: its only tower.
      """)
  })
}

test "a hard puzzle can take one that leaves it hard" with scenarios {
  with_tool(() => {
    expect run_command("-n 9 -s 3 -g hard --label C --hints -k k.svg") == printing("""
      No. 3 · 9 towns · 17 flights · hard · C labeled
      Grade: hard
      F at 1: the only town that fits.
      D at 6? Then B at 9, no tower for E.
      D at 8? Then no tower for G.
      D at 9? Then no tower for B.
      So D at 5.
      G at 8: its only tower.
      E at 9: its only tower.
      B at 6: its only tower.
      """)

    expect read_file("k.svg") == pages.key_page(edition.of(3, 9, :hard, chosen: 2))
  })
}

test "choosing a town that's labeled already changes nothing" with scenarios {
  with_tool(() => {
    (options, letter) = each(("-n 5 -s 1", "a"), ("-n 6 -s 1 -g hard", "B"))
    expect run_command("{options} --hints -o p.svg -k k.svg --label {letter}")
      == run_command("{options} --hints -o plain-p.svg -k plain-k.svg")
    for file in ["p.svg", "k.svg"] {
      expect read_file(file) is not none and read_file(file) == read_file("plain-{file}")
    }
  })
}

test "a hard puzzle of six towns takes a label that it has already" with scenarios {
  with_tool(() => {
    expect run_command("--towns 6 --seed 10 --grade hard --label A --hints") == printing("""
      No. 10 · 6 towns · 9 flights · hard
      Grade: hard
      B at 2? Then no town for 1.
      B at 4? Then C at 1, no tower for E.
      B at 5? Then no tower for C.
      So B at 1.
      C at 2? Then E at 4, no tower for F.
      C at 5? Then no town for 2.
      So C at 4.
      E at 5? Then no tower for F.
      So E at 2.
      F at 5: its only tower.
      """)
  })
}

test "the last town that's chosen counts, even if it's labeled already" with scenarios {
  with_tool(() => {
    options = "--towns 10 --seed 7 --grade easy --label J --label D --hints"
    expect run_command(options) == printing("""
      No. 7 · 10 towns · 19 flights · easy
      Grade: easy
      J at 3: its only tower.
      C at 8: its only tower.
      B at 10: its only tower.
      E at 2: its only tower.
      G at 1: its only tower.
      """)
  })
}
