// These tests run the real main on a simulated machine.
import server/scenarios {
  CommandResult, check_all_or_nothing, check_concurrent, read_file, run_command, write_file,
}

const before = """
  # Our calendar
  Roommates: Anna, Ben, Clara
  Anna moves out 10.1.2027  # off to Halle

  | Week       | Kitchen (3) | Remarks |
  |------------|-------------|---------|
  | 2027-01-04 | Ben         |         |
  | 2027-01-11 | Anna        | oven!   |

  """

const after = before.replace("| Anna ", "| Clara")
const change = "Handed over: Kitchen, week of 2027-01-11: Anna -> Clara\n"
const readme: Str = embed "../README.md"
const command = "plan --today 2027-01-06"

fn with_plan(text: Str, scene: fn()) {
  scenarios.run(main, autostart: false, files: [("plan", text.bytes)], scene)
}

fn success(lines: [Text]) -> CommandResult { CommandResult { stdout: "{lines.join("\n")}\n" } }

fn check_refused(text: Str, message: Str, arguments: Str = command) {
  with_plan(text, () => {
    stderr = "mend-chores: plan:{message}\n"
    expect run_command(arguments) == CommandResult { exit_code: 2, stderr }
    expect read_file("plan") == text
  })
}

// Ben is away from Friday until the end of next week. The row is on line 4.
fn with_row(row: Str) -> Text {
  "Roommates: Anna, Ben\nBen away 2027-01-08 to 2027-01-17\n| Week | Kitchen (3) |\n{row}\n"
}

// Checks that this week's turn goes from Ben to Anna, once, and what its cell becomes.
fn check_handed_over(cell: Str, mended_cell: Str) {
  with_plan(with_row("| 2027-01-04 | {cell} |"), () => {
    balance = "Balance: Ben owes 3, Anna is due 3"
    expect run_command(command) == success([
      "Handed over: Kitchen, week of 2027-01-04: Ben -> Anna",
      "Favor: Ben owes Anna 3",
      balance,
      "Saved.",
    ])
    expect read_file("plan")?.lines().get(3) == "| 2027-01-04 | {mended_cell} |"
    expect run_command(command) == success([balance, "Nothing to change."])
  })
}

// Checks that Ben keeps this week's turn, and owes nothing.
fn check_pinned(cell: Str) {
  text = with_row("| 2027-01-04 | {cell} |")
  with_plan(text, () => {
    expect run_command(command) == success([
      "Pinned: Kitchen, week of 2027-01-04: Ben keeps it, but isn't home for the whole week",
      "Nothing to change.",
    ])
    expect read_file("plan") == text
  })
}

fn misplaced(words: Str) -> Text {
  "'{words}' can't follow a remark here, so put the name first, and the rest in parentheses"
}

// --- Running and saving ---

test "the file is mended in place, once" with scenarios {
  with_plan(before, () => {
    expect run_command(command) == CommandResult { stdout: "{change}Saved.\n" }
    expect read_file("plan") == after
    expect run_command(command) == CommandResult { stdout: "Nothing to change.\n" }
  })
}

test "a dry run saves nothing" with scenarios {
  with_plan(before, () => {
    expect run_command("{command} -n")
      == CommandResult { stdout: "{change}Not saved, since this is a dry run.\n" }
    expect read_file("plan") == before
  })
}

test "a dry run reads a Windows file with two tables, whose rows are out of order" with scenarios {
  text = """
    \u{feff}Roommates: Anna, Ben, Fatima, Emil
    Fatima moves in 2027-01-11
    Emil moves out 2027-01-17
    | Week | Windows (5) |
    | 2027-01-18 | Emil |
    | Week | Kitchen (3) | Trash (1) |
    |---|---|---|
    | 2027-01-11 | Fatima | Ben |
    | 2027-01-04 | Anna | Ben |
    | 2026-12-28 | Ben | Anna |

    """
  windows_text = text.replace("\n", "\r\n")
  with_plan(windows_text, () => {
    expect run_command("{command} --dry-run") == success([
      "Handed over: Windows, week of 2027-01-18: Emil -> Anna",
      "Not saved, since this is a dry run.",
    ])
    expect read_file("plan") == windows_text
  })
}

test "a missing file, or one in another encoding, is refused" with scenarios {
  flag = each("", "-n")
  with_plan(before, () => {
    expect run_command("other {flag}")
      == CommandResult { exit_code: 2, stderr: "mend-chores: other: no such file or folder\n" }
    expect read_file("other") is none
    write_file("plan", [0xf6])
    expect run_command("plan {flag}")
      == CommandResult { exit_code: 2, stderr: "mend-chores: plan: it isn't UTF-8 text\n" }
  })
}

test "two runs at once act as if one ran after the other" with scenarios {
  with_plan(before, () => check_concurrent(command, command))
}

test "whatever fails, the file is the old one or the new one" with scenarios {
  with_plan(before, () => check_all_or_nothing(command))
}

// A block that follows "Save this as `FILE`:" is an input, and a console block is a session.
test "the examples in README.md run as shown" with scenarios {
  parts = readme.replace("tmp/", "").split_text("```").map(part => copy part)
  var runs = 0
  with_plan("", () => {
    for at in 1..parts.size by 2 {
      (language, some(block)) = parts[at].cut('\n') else panic("a fence ends its line")
      if language == "text" {
        write_file(parts[at - 1].split('`').list().last_items(2)[0], block)
      }

      if language != "console" { continue }
      for step in block.split_text("$ ").list()[1..] {
        (typed, some(shown)) = step.cut('\n') else panic("a command ends its line")
        if typed.strip_prefix("cat ") is some(name) {
          expect read_file(name) == shown
        } else {
          expect run_command(typed.trim_prefix("mend-chores ")) == CommandResult { stdout: shown }
          runs += 1
        }
      }
    }
  })

  expect runs == 3
}

// --- Files that are refused ---

test "a file that can't be understood is left alone" with scenarios {
  check_refused(before + "Benn away 11.1.2027\n", "9: 'Benn' isn't listed after 'Roommates:'")
}

test "a row that has lost a bar is refused" with scenarios {
  text = """
    Roommates: Anna, Ben, Clara
    Anna away 2027-01-11
    | Week | Kitchen (3) | Bathroom (4) | Remarks |
    | 2027-01-11 | Ben (early) Anna | |
    | 2027-01-18 | Ben | Clara | |

    """
  check_refused(text, "4: expected 4 cells as in the heading, but found 3")
}

test "even a past row needs its Remarks cell, but no row needs its closing bar" with scenarios {
  text = """
    Roommates: Anna, Ben, Clara
    | Week | Kitchen (3) | Bathroom (4) | Remarks |
    | 2027-01-11 | Ben | Anna | landlord
    | 2026-12-21 | Ben | Clara |

    """
  check_refused(text, "4: expected 4 cells as in the heading, but found 3")
}

test "weeks that overlap are refused" with scenarios {
  text = """
    Roommates: Anna, Ben
    Anna away 2027-01-11
    | Week | Kitchen (3) |
    | 2027-01-11 | Anna |
    | 2027-01-17 | Ben |

    """
  check_refused(text, "5: this overlaps the week of 2027-01-11 on line 4")
}

// --- Roommates' names ---

test "an invisible roommate is refused" with scenarios {
  name = each("\u{200b}", "\u{200e}")
  text =
    with_row("| 2027-01-11 | Ben |\nAnna away 2027-01-11").replace("Anna, Ben", "Anna, Ben,{name}")
  with_plan(text, () => {
    outcome = run_command(command)
    expect outcome.exit_code == 2 and outcome.stdout == ""
    expect outcome.stderr.starts_with(
      "mend-chores: plan:1: a name needs at least one letter or digit"
    )
    expect read_file("plan") == text
  })
}

test "a name can be in any script, and a last comma can have spaces after it" with scenarios {
  text = "Roommates: Anna, 美玲, \nAnna away 2027-01-11\n| Week | Kitchen (3) |\n"
    + "| 2027-01-04 | Anna ✓ |\n| 2027-01-11 | Anna |\n"
  with_plan(text, () => {
    expect run_command(command) == success([
      "Handed over: Kitchen, week of 2027-01-11: Anna -> 美玲",
      "Favor: Anna owes 美玲 3",
      "Balance: Anna owes 3, 美玲 is due 3",
      "Saved.",
    ])
  })
}

// --- Mending ---

test "a chain is reported with the favors for its differences in effort" with scenarios {
  text = """
    Roommates: Anna, Ben, Clara
    Anna away 2027-01-11 to 2027-01-19
    Clara away 2027-01-12
    | Week | Kitchen (3) | Bathroom (4) | Trash (1) |
    | 2027-01-11 | Anna | - | - |
    | 2027-01-18 | - | Ben | - |
    | 2027-01-25 | - | - | Clara |

    """
  with_plan(text, () => {
    expect run_command(command) == success([
      "Chain:",
      "  Kitchen, week of 2027-01-11: Anna -> Ben",
      "  Bathroom, week of 2027-01-18: Ben -> Clara",
      "  Trash, week of 2027-01-25: Clara -> Anna",
      "Favor: Anna owes Ben 2",
      "Favor: Ben owes Clara 3",
      "Balance: Anna owes 2, Ben owes 1, Clara is due 3",
      "Saved.",
    ])
  })
}

test "an open turn is saved and reported, with exit code 1, until it's past" with scenarios {
  away = "Ben away 11.1.2027\nClara away 17.1.2027\n"
  with_plan(before + away, () => {
    open = "Open: Kitchen, week of 2027-01-11: nobody is home for the whole week\n"
    expect run_command(command) == CommandResult { exit_code: 1, stdout: "{open}Saved.\n" }
    expect read_file("plan") == before.replace("| Anna        |", "| OPEN, was Anna |") + away
    expect run_command("plan --today 2027-01-18")
      == CommandResult { stdout: "Nothing to change.\n" }
  })
}

test "a pinned turn that doesn't work is pointed out" with scenarios {
  with_plan(before.replace("| Anna ", "| Anna!").replace("| Ben ", "| Bne!"), () => {
    expect run_command(command).stdout.lines() == [
      "Pinned: Kitchen, week of 2027-01-04: 'Bne' keeps it, but isn't a roommate",
      "Pinned: Kitchen, week of 2027-01-11: Anna keeps it, but isn't home for the whole week",
      "Nothing to change.",
    ]
  })
}

test "a deal in the Remarks column isn't swapped away" with scenarios {
  text = """
    Roommates: Anna, Ben, Clara
    Anna away 2027-01-11
    | Week | Kitchen (3) | Remarks |
    | 2027-01-11 | Anna | |
    | 2027-01-18 | Ben | Ben swapped with Clara |
    | 2027-01-25 | Clara | |

    """
  with_plan(text, () => {
    expect run_command(command) == success([
      "Swap:",
      "  Kitchen, week of 2027-01-11: Anna -> Clara",
      "  Kitchen, week of 2027-01-25: Clara -> Anna",
      "Saved.",
    ])
  })
}

test "a remark only holds the working turns of those whom it names" with scenarios {
  text = """
    Roommates: Anna, Ben, Clara
    Anna away 2027-01-11
    | Week | Kitchen (3) | Trash (1) | Remarks |
    | 2027-01-11 | Anna | - | Anna asked for this one |
    | 2027-01-18 | Clara | - | clara's swap |
    | 2027-01-25 | Clara | Ben | Benno visits, ask CLARA |

    """
  with_plan(text, () => {
    expect run_command(command) == success([
      "Swap:",
      "  Kitchen, week of 2027-01-11: Anna -> Ben",
      "  Trash, week of 2027-01-25: Ben -> Anna",
      "Favor: Anna owes Ben 2",
      "Balance: Anna owes 2, Ben is due 2",
      "Saved.",
    ])
  })
}

// --- Favors and the balance ---

test "favors are noted under the table, and only once" with scenarios {
  away = "| 2027-01-18 | Ben         |         |\nBen away 9.1.2027 to 20.1.2027\n"
  with_plan(after + away, () => {
    expect run_command(command).stdout.lines() == [
      "Handed over: Kitchen, week of 2027-01-04: Ben -> Anna",
      "Handed over: Kitchen, week of 2027-01-18: Ben -> Clara",
      "Favor: Ben owes Anna 3",
      "Favor: Ben owes Clara 3",
      "Balance: Ben owes 6, Anna is due 3, Clara is due 3",
      "Saved.",
    ]
    expect run_command(command).stdout.ends_with("Nothing to change.\n")
    expect read_file("plan") is some(text)
      and text.lines().last_items(3) == [
        "Ben owes Anna 3  # Kitchen, week of 2027-01-04",
        "Ben owes Clara 3  # Kitchen, week of 2027-01-18",
        "Balance: Ben owes 6, Anna is due 3, Clara is due 3",
      ]
  })
}

test "someone who sublets their room passes on their credit for a turn" with scenarios {
  text = """
    Roommates: Anna, Ben, Clara
    Ben moves in 25.1.2027
    Ben moves out 10.1.2027  # sublet
    | Week | Kitchen (3) |
    | 4.1.2027 | Anna |
    | 11.1.2027 | Ben |
    | 18.1.2027 | Ben |
    | 25.1.2027 | Ben |
    Anna owes Ben 3  # Kitchen, week of 2027-01-11
    Balance: Anna owes 3, Ben is due 3

    """
  with_plan(text, () => {
    expect run_command(command) == success([
      "Handed over: Kitchen, week of 2027-01-11: Ben -> Clara",
      "Handed over: Kitchen, week of 2027-01-18: Ben -> Anna",
      "Favor: Ben owes Clara 3",
      "Balance: Anna owes 3, Clara is due 3",
      "Saved.",
    ])
  })
}

test "a favor can be added by hand below the balance" with scenarios {
  text = after + "Clara away 11.1.2027\nBalance: all even\nAnna owes Ben 1\n"
  with_plan(text, () => {
    expect run_command(command).exit_code == 0
    expect read_file("plan") is some(mended)
      and mended.lines().last_items(3) == [
        "Clara owes Ben 3  # Kitchen, week of 2027-01-11",
        "Balance: Clara owes 3, Anna owes 1, Ben is due 4",
        "Anna owes Ben 1",
      ]
    expect run_command(command).stdout.ends_with("Nothing to change.\n")
  })
}

test "a row, a favor or a remark on the balance line isn't erased" with scenarios {
  added = each("| 2027-01-18 | Ben! | |", "Ben owes Clara 3", " (cake on Friday)")
  text = "{after}Balance: all even{added}\n"
  with_plan(text, () => {
    outcome = run_command(command)
    expect read_file("plan") == text
    expect outcome.exit_code == 2 and outcome.stderr.starts_with("mend-chores: plan:9: ")
  })
}

// --- Ticks ---

test "a chore that's ticked off this week isn't given away" with scenarios {
  check_pinned(each("Ben ✓", "Ben (oven) ✓", "Ben done ✔\u{fe0f} (oven)", "Ben (thanks :) ✅"))
}

test "ticked turns stay put while another of their holder's is swapped" with scenarios {
  text = """
    Roommates: Anna, Ben, Clara
    Ben away 2027-01-09 to 2027-01-10
    | Week | Kitchen (3) | Bathroom (4) | Trash (1) | Hall (2) |
    | 2027-01-04 | Ben ✓ | ben (tub) ✔ | Ben✅ | Ben (✓) |
    | 2027-01-11 | Anna | (holidays) | Clara | - |

    """
  with_plan(text, () => {
    expect run_command(command) == success([
      "Swap:",
      "  Hall, week of 2027-01-04: Ben -> Anna",
      "  Kitchen, week of 2027-01-11: Anna -> Ben",
      "Pinned: Kitchen, week of 2027-01-04: Ben keeps it, but isn't home for the whole week",
      "Pinned: Bathroom, week of 2027-01-04: Ben keeps it, but isn't home for the whole week",
      "Pinned: Trash, week of 2027-01-04: Ben keeps it, but isn't home for the whole week",
      "Favor: Anna owes Ben 1",
      "Balance: Anna owes 1, Ben is due 1",
      "Saved.",
    ])
  })
}

test "this week's turn can be ticked off, from its first day to its seventh" with scenarios {
  text = "Roommates: Anna, Ben\n| Week | Kitchen (3) |\n| 2027-01-04 | Ben ✓ |\n"
  with_plan(text, () => {
    stderr = "mend-chores: plan:3: 'Ben ✓' isn't listed after 'Roommates:'\n"
    expect run_command("plan --today 2027-01-03") == CommandResult { exit_code: 2, stderr }
    for day in 4..=10 {
      outcome = run_command("plan --today 2027-01-{day.zero_pad(2)}")
      expect outcome == success(["Nothing to change."])
    }

    expect read_file("plan") == text
  })
}

test "this week's ticked turns count toward who has done the least" with scenarios {
  text = """
    Roommates: Anna, Ben, Clara
    Anna away 2027-01-08 to 2027-01-10
    | Week | Kitchen (3) | Bathroom (4) | Trash (1) |
    | 2027-01-04 | Ben ✓ | Anna | Clara on Friday |

    """
  with_plan(text, () => {
    expect run_command(command) == success([
      "Handed over: Bathroom, week of 2027-01-04: Anna -> Clara",
      "Favor: Anna owes Clara 4",
      "Balance: Anna owes 4, Clara is due 4",
      "Saved.",
    ])
    expect read_file("plan") is some(mended)
      and mended.starts_with(text.replace("| Anna |", "| Clara |"))
  })
}

test "a pinned turn that's ticked off is reported as its roommate's" with scenarios {
  text = """
    Roommates: Anna, Ben, Clara
    Anna away 2027-01-09 to 2027-01-10
    | Week | Kitchen (3) | Bathroom (4) | Trash (1) |
    | 2027-01-04 | Ben! done | Anna ✓! | Clara's dad! |

    """
  with_plan(text, () => {
    expect run_command(command) == success([
      "Pinned: Bathroom, week of 2027-01-04: Anna keeps it, but isn't home for the whole week",
      "Pinned: Trash, week of 2027-01-04: 'Clara's dad' keeps it, but isn't a roommate",
      "Nothing to change.",
    ])
    expect read_file("plan") == text
  })
}

test "a past turn that's ticked off still counts" with scenarios {
  text = """
    Roommates: Anna, Ben, Clara
    Anna away 2027-01-25 to 2027-02-07
    | Week | Kitchen (3) | Trash (1) |
    | 2027-01-04 | Ben ✓ | Clara |
    | 2027-01-11 | Ben done | Clara |
    | 2027-01-18 | Ben ✓ | Anna |
    | 2027-01-25 | Anna | - |

    """
  with_plan(text, () => {
    expect run_command("plan --today 2027-01-25") == success([
      "Handed over: Kitchen, week of 2027-01-25: Anna -> Clara",
      "Favor: Anna owes Clara 3",
      "Balance: Anna owes 3, Clara is due 3",
      "Saved.",
    ])
    expect read_file("plan") is some(mended)
      and mended.starts_with(text.replace("| Anna | - |", "| Clara | - |"))
  })
}

test "a word, or a tick in a remark, doesn't pin a turn" with scenarios {
  (cell, mended_cell) = each(("Ben done", "Anna (was Ben done)"), ("Ben (✓)", "Anna (✓)"))
  check_handed_over(cell, mended_cell)
}

test "a tick that's part of a name pins nothing" with scenarios {
  text = with_row("| 2027-01-04 | Ben |").replace("Anna", "Anna ✅")
  with_plan(text, () => {
    expect run_command(command).stdout
      .starts_with("Handed over: Kitchen, week of 2027-01-04: Ben -> Anna ✅\n")
    write_file("plan", text.replace("| Ben |", "| Anna ✅ |").replace("Ben away", "Anna ✅ away"))
    expect run_command(command).stdout
      .starts_with("Handed over: Kitchen, week of 2027-01-04: Anna ✅ -> Ben\n")
  })
}

test "a tick is refused in a week that hasn't begun" with scenarios {
  text = """
    Roommates: Anna, Ben
    | Week | Kitchen (3) |
    | 2027-01-04 | Anna ✓ |
    | 2027-01-11 | Ben ✓ |

    """
  today = each("2027-01-06", "2027-01-10")
  check_refused(text, "4: 'Ben ✓' isn't listed after 'Roommates:'", "plan --today {today}")
}

test "a tick after a remark is refused in a week that hasn't begun" with scenarios {
  rows = "| 2027-01-04 | Ben (oven) ✓ |\n| 2027-01-11 | Ben (oven) ✓ |"
  check_refused(with_row(rows), "5: {misplaced("✓")}")
}

// --- Whose turn a cell is ---

test "a past turn counts for the longest whole name that it begins with" with scenarios {
  text = """
    Roommates: Anna, Mei Lin, Mei, Ben
    Anna away 2027-01-18 to 2027-01-31
    | Week | Kitchen (3) | Bathroom (4) | Trash (1) |
    | 2027-01-04 | mei lin✓ | Ben's mum | Mei + Ben |
    | 2027-01-11 | Benno | Ben-Luca | - |
    | 2027-01-18 | Anna | - | - |
    | 2027-01-25 | - | Anna | - |

    """
  with_plan(text, () => {
    expect run_command("plan --today 2027-01-18") == success([
      "Handed over: Kitchen, week of 2027-01-18: Anna -> Ben",
      "Handed over: Bathroom, week of 2027-01-25: Anna -> Mei",
      "Favor: Anna owes Ben 3",
      "Favor: Anna owes Mei 4",
      "Balance: Anna owes 7, Ben is due 3, Mei is due 4",
      "Saved.",
    ])
  })
}

test "this week's turn counts for the longest whole name that it begins with" with scenarios {
  text = """
    Roommates: Anna, Mei Lin, Ben, Mei
    Anna away 2027-01-11 to 2027-01-17
    | Week | Kitchen (3) | Trash (1) |
    | 2027-01-04 | mei lin✓ | Ben + Mei |
    | 2027-01-11 | Anna | - |

    """
  with_plan(text, () => {
    expect run_command("plan --today 2027-01-04") == success([
      "Handed over: Kitchen, week of 2027-01-11: Anna -> Mei",
      "Favor: Anna owes Mei 3",
      "Balance: Anna owes 3, Mei is due 3",
      "Saved.",
    ])
  })
}

test "a cell that's nobody's is refused in the current week" with scenarios {
  cell = each("Benno", "Ben's mum", "Ben-Luca", "✓ Ben", "OPEN ✓", "- ✓")
  text = """
    Roommates: Anna, Ben
    | Week | Kitchen (3) | Trash (1) |
    | 2027-01-04 | Anna ✓ | {cell} |

    """
  check_refused(text, "3: '{cell}' isn't listed after 'Roommates:'")
}

test "a name after a leading remark is refused, unless its week is past" with scenarios {
  rows =
    "| 2026-12-28 | (for Anna) Ben |\n| 2027-01-04 | (holidays) |\n| 2027-01-11 | (for Anna) Ben |"
  check_refused(with_row(rows), "6: {misplaced("Ben")}")
}

test "a past or pinned cell that begins with a remark earns nobody points" with scenarios {
  text = """
    Roommates: Anna, Ben, Clara
    Clara away 2027-01-18 to 2027-01-31
    | Week | Kitchen:(3) | Trash (1) |
    | 2026-12-28 | (for Clara) Ben | Anna (late) done |
    | 2027-01-11 | (for Anna) Ben! | OPEN (help) please! |
    | 2027-01-18 | Clara | - |

    """
  with_plan(text, () => {
    printed = success([
      "Handed over: Kitchen:, week of 2027-01-18: Clara -> Ben",
      "Open: Trash, week of 2027-01-11: it's pinned",
      "Favor: Clara owes Ben 3",
      "Balance: Clara owes 3, Ben is due 3",
      "Saved.",
    ])
    expect run_command(command) == CommandResult { ..printed, exit_code: 1 }
  })
}

test "a cell with no turn can have a remark, but no note after it" with scenarios {
  check_refused(with_row("| 2027-01-04 | - (holidays) Ben |"), "4: {misplaced("Ben")}")
  rows = "| 2027-01-04 | - (holidays) |\n| 2027-01-11 | - (holidays) Ben |"
  check_refused(with_row(rows), "5: {misplaced("Ben")}")
}

// --- Notes ---

test "a turn with a note is mended if its holder is away, and the note is kept" with scenarios {
  text = """
    Roommates: Anna, Ben
    Ben away 2027-01-08
    | Week | Kitchen (3) |
    | 2027-01-04 | Ben on Friday |

    """
  with_plan(text, () => {
    balance = "Balance: Ben owes 3, Anna is due 3"
    expect run_command(command) == success([
      "Handed over: Kitchen, week of 2027-01-04: Ben -> Anna",
      "Favor: Ben owes Anna 3",
      balance,
      "Saved.",
    ])
    expect read_file("plan") is some(mended)
      and mended.starts_with(text.replace("Ben on Friday", "Anna (was Ben on Friday)"))
    expect run_command(command) == success([balance, "Nothing to change."])
  })
}

test "a note after a remark is kept with the old holder's name" with scenarios {
  check_handed_over("Ben (oven) done", "Anna (oven) (was Ben done)")
}

test "a note is kept while its turn is open, and when it's given back" with scenarios {
  text = """
    Roommates: Anna, Ben
    Anna away 2027-01-07 to 2027-01-08
    Ben away 2027-01-08
    | Week | Kitchen (3) | Trash (1) |
    | 2027-01-04 | Ben soon :)) (oven) | Anna ✓ |

    """
  given_back = text.replace("Ben soon :)) (oven)", "Ben (oven) ((was Ben soon :)))")
  with_plan(text, () => {
    printed = success([
      "Open: Kitchen, week of 2027-01-04: nobody is home for the whole week",
      "Pinned: Trash, week of 2027-01-04: Anna keeps it, but isn't home for the whole week",
      "Saved.",
    ])
    expect run_command(command) == CommandResult { ..printed, exit_code: 1 }
    expect read_file("plan") == given_back.replace("| Ben (oven)", "| OPEN, was Ben (oven)")
    expect run_command("plan --today 2027-01-09")
      == success(["Given back: Kitchen, week of 2027-01-04: OPEN -> Ben", "Saved."])
    expect read_file("plan") == given_back
  })
}

test "an open turn can't have a note after its remark" with scenarios {
  row = "| {each("2027-01-04", "2027-01-11")} | {each("OPEN", "OPEN, was Ben")} (help) ✓ |"
  check_refused(with_row(row), "4: {misplaced("✓")}")
}

// --- Smileys ---

test "a note with a sad smiley is kept whole" with scenarios {
  check_handed_over("Ben forgot :(", "Anna (was Ben forgot :( )")
}

test "a happy smiley doesn't let a ! in a remark pin the turn" with scenarios {
  check_handed_over("Ben done :) (oven too!)", "Anna (oven too!) (was Ben done :) )")
}

test "a ! pins after a smiley that closes a remark" with scenarios {
  check_pinned("Ben (deal :( ! ok")
}

test "a smiley only closes a remark if nothing else does" with scenarios {
  text = """
    Roommates: Anna, Ben
    Ben away 2027-01-08 to 2027-01-17
    | Week | Kitchen (3) | Bathroom (4) | Trash (1) | Hall (2) |
    | 2027-01-04 | Ben forgot :( | Ben done :) (oven too!) | Ben (deal :( ! ok | Ben (stairs) done |
    | 2027-01-11 | Ben (thanks :) | Ben (thanks ;-) tub too!) | Ben (thanks :)! ok | Ben (thanks :)) |

    """
  handovers: List<Text> = [
    "Handed over: Kitchen, week of 2027-01-04: Ben -> Anna",
    "Handed over: Bathroom, week of 2027-01-04: Ben -> Anna",
    "Handed over: Hall, week of 2027-01-04: Ben -> Anna",
    "Handed over: Kitchen, week of 2027-01-11: Ben -> Anna",
    "Handed over: Bathroom, week of 2027-01-11: Ben -> Anna",
    "Handed over: Hall, week of 2027-01-11: Ben -> Anna",
  ]
  pins: List<Text> = [
    "Pinned: Trash, week of 2027-01-04: Ben keeps it, but isn't home for the whole week",
    "Pinned: Trash, week of 2027-01-11: Ben keeps it, but isn't home for the whole week",
  ]
  favors = [3, 4, 2, 3, 4, 2].map(points => "Favor: Ben owes Anna {points}")
  balance = "Balance: Ben owes 18, Anna is due 18"
  with_plan(text, () => {
    expect run_command(command) == success(handovers + pins + favors + [balance, "Saved."])
    expect run_command(command) == success(pins + [balance, "Nothing to change."])
  })
}

// --- Sharing ---

test "a newcomer is given turns up to her share, once" with scenarios {
  text = """
    Roommates: Anna, Ben, Clara, Fatima
    Fatima moves in 2027-01-13
    | Week | Kitchen (3) | Bathroom (4) | Trash (1) |
    | 2027-01-11 | Anna | Ben | Clara |
    | 2027-01-18 | Clara | Anna | Ben |
    | 2027-01-25 | Ben | Clara | Anna |
    | 2027-02-01 | Anna | Ben | Clara |
    | 2027-02-08 | Clara | Anna | Ben |

    """
  with_plan(text, () => {
    expect run_command("{command} --share fatima") == success([
      "Shared: Bathroom, week of 2027-01-18: Anna -> Fatima",
      "Shared: Trash, week of 2027-02-01: Clara -> Fatima",
      "Shared: Trash, week of 2027-02-08: Ben -> Fatima",
      "Share: Fatima has 6 of 8",
      "Saved.",
    ])
    expect read_file("plan") is some(saved)
      and saved.lines().last_items(4) == [
        "| 2027-01-18 | Clara | Fatima | Ben |",
        "| 2027-01-25 | Ben | Clara | Anna |",
        "| 2027-02-01 | Anna | Ben | Fatima |",
        "| 2027-02-08 | Clara | Anna | Fatima |",
      ]
    expect run_command("{command} --share FATIMA")
      == success(["Share: Fatima has 6 of 8", "Nothing to change."])
  })
}

test "only spare turns are shared, and favors play no part" with scenarios {
  text = """
    Roommates: Anna, Ben, Fatima
    Fatima moves in 2027-01-04
    Fatima away 2027-01-27
    Anna owes Ben 2
    | Week | Kitchen (3) | Trash (1) | Remarks |
    | 2027-01-04 | Anna | Ben | |
    | 2027-01-11 | Ben! | Anna (for Ben) | |
    | 2027-01-18 | Anna | OPEN! | anna's deal |
    | 2027-01-25 | Ben | Anna | |
    | 2027-02-01 | Anna | Ben | |

    """
  with_plan(text, () => {
    printed = success([
      "Shared: Kitchen, week of 2027-02-01: Anna -> Fatima",
      "Share: Fatima has 3 of 5",
      "Open: Trash, week of 2027-01-18: it's pinned",
      "Balance: Anna owes 2, Ben is due 2",
      "Not saved, since this is a dry run.",
    ])
    expect run_command("{command} --share Fatima -n") == CommandResult { ..printed, exit_code: 1 }
    expect read_file("plan") == text
  })
}

test "a turn that was just handed over counts toward a share" with scenarios {
  text = """
    Roommates: Anna, Ben, Emil, Fatima
    Emil moves out 2027-01-10
    Fatima moves in 2027-01-11
    | Week | Kitchen (3) | Trash (1) |
    | 2027-01-11 | Anna | Ben |
    | 2027-01-18 | Ben | Anna |
    | 2027-01-25 | Emil | Anna |

    """
  with_plan(text, () => {
    expect run_command("{command} --share Fatima") == success([
      "Handed over: Kitchen, week of 2027-01-25: Emil -> Fatima",
      "Shared: Trash, week of 2027-01-11: Ben -> Fatima",
      "Share: Fatima has 4 of 4",
      "Saved.",
    ])
  })
}

test "turns can be shared while this week's is ticked off" with scenarios {
  text = """
    Roommates: Anna, Fatima
    | Week | Kitchen (3) |
    | 2027-01-04 | Fatima ✓ |
    | 2027-01-11 | Anna |
    | 2027-01-18 | Anna |

    """
  with_plan(text, () => {
    expect run_command("{command} --share Fatima") == success([
      "Shared: Kitchen, week of 2027-01-11: Anna -> Fatima",
      "Share: Fatima has 3 of 3",
      "Saved.",
    ])
  })
}

test "nothing is mended if the name to share with isn't listed" with scenarios {
  text = """
    Roommates: Anna, Fatima
    Anna away 2027-01-11
    | Week | Kitchen (3) |
    | 2027-01-11 | Anna |

    """
  with_plan(text, () => {
    stderr = "mend-chores: --share: 'Fatma' isn't listed after 'Roommates:'\n"
    expect run_command("{command} --share Fatma") == CommandResult { exit_code: 2, stderr }
    expect read_file("plan") == text
  })
}

// --- Paying back ---

test "a debt is paid back with a spare turn, and every favor stays while one is owed"
    with scenarios {
  text = """
    Roommates: Anna, Ben, Clara
    Anna away 2027-01-20
    | Week | Kitchen (3) | Bathroom (4) | Trash (1) |
    | 2027-01-04 | Ben | Clara | - |
    | 2027-01-11 | Ben! | Ben | Clara (deal) |
    | 2027-01-18 | Ben | Anna! | Clara |
    | 2027-01-25 | Ben | Anna | Clara |
    Anna owes Ben 3
    Anna owes Clara 2

    """
  with_plan(text, () => {
    expect run_command("{command} --pay-back") == success([
      "Paid back: Kitchen, week of 2027-01-25: Ben -> Anna",
      "Pinned: Bathroom, week of 2027-01-18: Anna keeps it, but isn't home for the whole week",
      "Favor: Ben owes Anna 3",
      "Balance: Anna owes 2, Clara is due 2",
      "Saved.",
    ])
    expect read_file("plan") is some(saved)
      and saved.lines().last_items(5) == [
        "| 2027-01-25 | Anna | Anna | Clara |",
        "Anna owes Ben 3",
        "Anna owes Clara 2",
        "Ben owes Anna 3  # Kitchen, week of 2027-01-25",
        "Balance: Anna owes 2, Clara is due 2",
      ]
  })
}

test "favors are crossed off once everyone is even" with scenarios {
  text = """
    Roommates: Anna, Ben, Clara
    | Week | Kitchen (3) | Trash (1) |
    | 2027-01-11 | Clara | Anna |
    | 2027-01-18 | Ben | Clara |
    | 2027-01-25 | Clara | Ben |
    Anna owes Ben 4  # the party
    Ben owes Clara 4
    Balance: Anna owes 4, Clara is due 4

    """
  with_plan(text, () => {
    expect run_command("{command} --pay-back") == success([
      "Paid back: Kitchen, week of 2027-01-25: Clara -> Anna",
      "Paid back: Trash, week of 2027-01-18: Clara -> Anna",
      "Favor: Clara owes Anna 3",
      "Favor: Clara owes Anna 1",
      "Crossed off: 4",
      "Balance: all even",
      "Saved.",
    ])
    expect read_file("plan") is some(saved)
      and saved.lines().last_items(5) == [
        "# paid: Anna owes Ben 4  # the party",
        "# paid: Ben owes Clara 4",
        "# paid: Clara owes Anna 3  # Kitchen, week of 2027-01-25",
        "# paid: Clara owes Anna 1  # Trash, week of 2027-01-18",
        "Balance: all even",
      ]
    expect run_command("{command} --pay-back")
      == success(["Balance: all even", "Nothing to change."])
  })
}

test "a turn that was just handed over can be used to pay back" with scenarios {
  text = """
    Roommates: Anna, Ben, Emil
    Emil moves out 2027-01-10
    | Week | Kitchen (3) |
    | 2027-01-04 | Anna |
    | 2027-01-11 | Emil |
    Anna owes Ben 3

    """
  with_plan(text, () => {
    expect run_command("{command} --pay-back") == success([
      "Handed over: Kitchen, week of 2027-01-11: Emil -> Ben",
      "Paid back: Kitchen, week of 2027-01-11: Ben -> Anna",
      "Favor: Ben owes Anna 3",
      "Crossed off: 2",
      "Balance: all even",
      "Saved.",
    ])
  })
}

test "a debt can be paid back while this week's turn has a note" with scenarios {
  text = """
    Roommates: Anna, Ben
    | Week | Kitchen (3) |
    | 2027-01-04 | Ben done |
    | 2027-01-11 | Ben |
    Anna owes Ben 3

    """
  with_plan(text, () => {
    expect run_command("plan --today 2027-01-10 --pay-back") == success([
      "Paid back: Kitchen, week of 2027-01-11: Ben -> Anna",
      "Favor: Ben owes Anna 3",
      "Crossed off: 2",
      "Balance: all even",
      "Saved.",
    ])
  })
}

test "a debt is only paid back once if two runs ask at the same time" with scenarios {
  pay_back = "{command} --pay-back"
  with_plan(before + "Ben owes Clara 3\n", () => check_concurrent(pay_back, pay_back))
}

test "sharing and paying back at once is refused" with scenarios {
  in_debt = "Roommates: Anna, Ben\n| Week | Kitchen (3) |\n| 2027-01-11 | Ben |\nAnna owes Ben 3\n"
  (text, name) = each((before, "Ben"), (in_debt, "Anna"))
  with_plan(text, () => {
    outcome = run_command("{command} --share {name} --pay-back")
    expect outcome.exit_code == 2 and outcome.stdout == ""
    expect outcome.stderr.contains("--share and --pay-back can't be used together")
    expect read_file("plan") == text
  })
}
