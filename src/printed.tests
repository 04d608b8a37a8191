// Pages have been printed, and their keys are made again from the number, the count of towns and
// any grade at the foot. So a failure here means that those keys would no longer fit. Mend the
// code, and leave the expected values alone.
//
// Only the last two tests pin the look of a page, which is free to change if the owner asks.
import codec
import sha256
import ./edition
import ./hints
import ./pages
import ./steps { Level }
import ./towers { TownCount }

fn written_out(seed: u64, count: TownCount, level: Level? = none) -> Text {
  made = edition.of(seed, count, level)
  solved = made.solved
  towers = solved.puzzle.towers.points.map(point => "{point.x},{point.y}")
  routes = solved.puzzle.routes.map(route => "{route.low}-{route.high}")
  labels = solved.puzzle.labels.map(label => "{label.town}@{label.tower}")
  """
    towns {made.question.town_names().join(" ")}
    towers {towers.join(" ")}
    routes {routes.join(" ")}
    labels {labels.join(" ")}
    answer {solved.answer.map(tower => "{tower}").join(" ")}
    """
}

test "No. 1 with ten towns is the puzzle that it always was" {
  expect written_out(1, 10) == """
    towns Amber Birch Cobalt Dunlin Ember Fowey Gale Haven Ivory Jasper
    towers 18,0 5,2 1,5 15,5 6,7 17,8 5,11 13,16 18,17 0,18
    routes 0-2 0-3 0-6 0-9 1-4 1-5 1-6 1-8 2-3 2-7 2-9 3-6 3-7 4-5 4-6 4-7 5-8 6-7 6-8 8-9
    labels 1@6 4@2
    answer 5 6 0 3 2 9 4 1 7 8
    """
}

// Covers the first 50 numbers, the largest that's chosen at random, and the largest of all.
fn fingerprint(count: TownCount, level: Level? = none) -> Text {
  seeds = List.filled_by(50, seed => u64(seed)) + [999_999, u64.max_value()]
  puzzles = seeds.map(seed => written_out(seed, count, level))
  codec.hex(sha256.sha256(puzzles.join("\n"))[..8])
}

test "so are 52 puzzles of each size" {
  set_time_limit(120s)
  (count, expected) = each(
    (4, "cb371527b2cb393a"),
    (5, "9c29653ff5b2de92"),
    (6, "f5c20b8f7cfacc85"),
    (7, "ff0616dd37ca950d"),
    (8, "7b69e04a4cbcc889"),
    (9, "a22af725e9d688d5"),
    (10, "c6f35cdc127b9f41"),
  )

  expect fingerprint(count) == expected
}

test "and 52 of each size and grade" {
  set_time_limit(120s)
  (count, easy, medium, hard) = each(
    (6, "df99386a68b75925", "4e13bbe94e8a9183", "9d9edfb8220a055e"),
    (7, "b69d34cca0ab6e50", "f983cdf9cf01b051", "1d26f5b43e482264"),
    (8, "1a5b909daaffc5ee", "6b4f905852b67e52", "89078b04d1b0db35"),
    (9, "1988653383c89236", "2042e8b228c017f8", "fa9fa51d3ecad312"),
    (10, "b1150779488fac18", "f8f5e7e9b82a8e7e", "f3342eb8adec3285"),
  )

  (level, expected) = each((Level.easy, easy), (Level.medium, medium), (Level.hard, hard))
  expect fingerprint(count, level) == expected
}

test "the hints of a puzzle of each size and grade are what they always were" {
  set_time_limit(120s)
  var written = ""
  for count in 6..=10 {
    for level in Level.all { written += hints.text(edition.of(1, count, level)) }
  }

  expect codec.hex(sha256.sha256(written)[..8]) == "5c74be86919c7d22"
}

test "ungraded pages keep their look, byte for byte" {
  set_time_limit(120s)
  var drawn = ""
  for count in 4..=10 {
    for seed in u64(0)..3 {
      made = edition.of(seed, count)
      drawn += pages.puzzle_page(made.question) + pages.key_page(made)
    }
  }

  expect codec.hex(sha256.sha256(drawn)[..8]) == "fd9cb09615c5914b"
}

test "so do graded pages" {
  set_time_limit(120s)
  var drawn = ""
  for count in 6..=10 {
    for level in Level.all {
      made = edition.of(1, count, level)
      drawn += pages.puzzle_page(made.question) + pages.key_page(made)
    }
  }

  expect codec.hex(sha256.sha256(drawn)[..8]) == "d2238adad2034fb6"
}
