// These tests run the real main on a simulated machine.
import server/scenarios { CommandResult, read_file, run_command, write_file }

fn with_tool(scene: fn()) { scenarios.run(main, autostart: false, scene) }

fn puzzle_svg(seed: u64, count: TownCount) -> Text {
  pages.puzzle_page(maker.make(seed, count).puzzle, seed)
}

test "the puzzle is printed, or saved if a file is named" with scenarios {
  with_tool(() => {
    expect run_command("--seed 3") == CommandResult { stdout: puzzle_svg(3, 8) }
    expect run_command("-s 3 -n 5 -o p.svg") == CommandResult {}
    expect read_file("p.svg") == puzzle_svg(3, 5)
  })
}

test "a random puzzle can be made again from the number on its page" with scenarios {
  with_tool(() => {
    first = run_command("-n 6")
    after = first.stdout.cut_text("No. ").1 else panic("the page has no number")
    expect run_command("-n 6 --seed {after.cut('<').0}") == first
  })
}

test "a wrong option is refused" with scenarios {
  with_tool(() => {
    refused = run_command(each("-n 3", "-n 11", "-n many", "--seed -1", "extra"))
    expect refused.exit_code == 2 and refused.stdout == "" and refused.stderr != ""
  })
}

test "a file that can't be saved is reported" with scenarios {
  with_tool(() => {
    expect run_command("-o nowhere/p.svg") == CommandResult {
      exit_code: 1,
      stderr: "airships: \"nowhere/p.svg\": no such file or folder\n",
    }
  })
}

test "the key is saved for the same puzzle" with scenarios {
  with_tool(() => {
    expect run_command("-s 3 --key k.svg") == CommandResult { stdout: puzzle_svg(3, 8) }
    expect read_file("k.svg") == pages.key_page(maker.make(3, 8), 3)
  })
}

test "the key isn't saved over the puzzle" with scenarios {
  with_tool(() => {
    expect run_command("-o p.svg -k {each("p.svg", "./p.svg")}") == CommandResult {
      exit_code: 2,
      stderr: "airships: the puzzle and the key need separate files (see --help)\n",
    }

    expect read_file("p.svg") is none
  })
}

test "files that are already there are replaced" with scenarios {
  with_tool(() => {
    for file in ["p.svg", "k.svg"] { write_file(file, "longer than a page ".repeat(2000)) }

    expect run_command("-s 3 -n 5 -o p.svg -k k.svg") == CommandResult {}
    expect read_file("p.svg") == puzzle_svg(3, 5)
    expect read_file("k.svg") == pages.key_page(maker.make(3, 5), 3)
  })
}

test "the puzzle stays if its key can't be saved, and there's no key without its puzzle"
    with scenarios {
  with_tool(() => {
    expect run_command("-s 3 -n 5 -o p.svg -k nowhere/k.svg") == CommandResult {
      exit_code: 1,
      stderr: "airships: \"nowhere/k.svg\": no such file or folder\n",
    }

    expect read_file("p.svg") == puzzle_svg(3, 5)

    expect run_command("-s 3 -n 5 -o nowhere/p.svg -k k.svg").exit_code == 1
    expect read_file("k.svg") is none
  })
}

test "with no number, each run makes another puzzle, and its key is for that one" with scenarios {
  with_tool(() => {
    var seeds = Set<u64>()
    for _ in 0..5 {
      printed = run_command("-n 5 -k k.svg").stdout
      seed = printed.cut_text("No. ").1?.cut('<').0.to_u64() else panic("the page has no number")
      expect printed == puzzle_svg(seed, 5)
      expect read_file("k.svg") == pages.key_page(maker.make(seed, 5), seed)
      seeds.add(seed)
    }

    expect seeds.size == 5
  })
}
