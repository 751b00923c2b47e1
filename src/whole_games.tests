// Whole games, from the opening to the ending.
import server/scenarios
import ./main { played, with_game }

const job_7_answer = "red right 2 down 2\nyellow down 2\nblue up\nblack left 2 up 2 cw 2\n"
const job_7_again = "To try this job again, start with --job 7 --level journeyman\n"

test "a game opens with the mixing table and a free proof" with scenarios {
  with_game(() => {
    output = played("--job 7", "")
    expect output.contains("G  green   yellow + blue")
    expect output.contains("Job 7 (journeyman): the eclectus.")
    expect output.ends_with("126 cells are wrong. You have 5 sheets left.\n{job_7_again}")
    expect played("--job 7", "quit\nproof\n") == output
  })
}

test "a game that's won" with scenarios {
  with_game(() => {
    expect played("--job 7", "{job_7_answer}proof\nhelp\n").ends_with("""
      0 cells are wrong. You have 4 sheets left.
      "First pull! First pull!" You win, with 1 of 5 sheets used.

      """)
    expect played("--job 7", "b cw\np\n".repeat(3) + "b l\np\nreset\n{job_7_answer}p")
      .ends_with("\"Close one! Close one!\" You win, with 5 of 5 sheets used.\n")
  })
}

test "a game that's lost or given up ends with the answer" with scenarios {
  with_game(() => {
    answer = """
        red    right 2 down 2
        yellow down 2
        blue   up 1
        black  left 2 up 2 cw 2
      {job_7_again}
      """

    lost = played("--job 7", "red left\nproof\n".repeat(6))
    expect lost.contains("PROOF 5") and not lost.contains("PROOF 6")
    expect lost.contains("That was the last sheet.") and lost.ends_with(answer)
    expect played("--job 7", "red left\ngive up\n").ends_with(answer)
  })
}

test "README.md's way to find a turned plate works" with scenarios {
  with_game(() => {
    output = played("--job 12 --level master", "black ccw left 2 down 2\nproof\nwrong\n")
    expect output.contains(", black 0.\n")
  })
}

// These are README.md's numbers, written out so that they don't come from the code.
table Promise | slips: Str                                  | sheets: Int {
  apprentice  | "1 cell each way, and none has turned"      | 6
  journeyman  | "2 cells each way, and one has also turned" | 5
  master      | "3 cells each way, and 3 have also turned"  | 3
}

test "each level has the slips and the sheets that are published" with scenarios {
  with_game(() => {
    level = each(Promise.all)
    output = played("--job 7 --level {level.name}", "red left\nproof\n".repeat(10))
    expect output.contains("Job 7 ({level.name}): the eclectus.\n")
    expect output.contains("Each plate has slipped up to {level.slips}.\n")
    expect output.contains("You have {level.sheets} sheets left.")
    expect output.count("PROOF ") == 1 + level.sheets
    expect output.ends_with("--job 7 --level {level.name}\n")
  })
}
