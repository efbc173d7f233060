// What a policy file may hold, and how a bad one is refused. Every command reads one the same way.
import server/scenarios { CommandResult, run_command, write_file }
import ../main { failure, with_tool }
import ./policies { four_classes }

test "a policy that can't be read is reported, with the line at fault" with scenarios {
  with_tool(() => {
    write_file("bad", "class x a\nban")
    write_file("short", "class x a")
    expect run_command("count bad") == failure(2, "bad:2: expected ban FRAGMENT")
    expect run_command("count short") == failure(2, "short: a policy needs a max-length")
    expect run_command("count missing") == failure(2, "missing: no such file or folder")
  })
}

test "a bad rule after if-shorter-than is reported, with its line" with scenarios {
  with_tool(() => {
    write_file("p", "class lower a-z\nmax-length 20\nif-shorter-than 16 ban pass")
    mixes = "at-least, at-least-classes, at-most, starts-with, ends-with"
    expect run_command("count p")
      == failure(2, "p:3: if-shorter-than takes one of {mixes}, and not \"ban\"")

    classes = "class lower a-z\nclass upper A-Z"
    write_file("p", "{classes}\nmax-length 8\nif-shorter-than 6 at-least-classes 3 lower upper")
    expect run_command("count p")
      == failure(2, "p:4: at-least-classes asks for 3 classes, but names only 2")
  })
}

test "a bad policy is refused at any length" with scenarios {
  with_tool(() => {
    write_file("p", "{four_classes}\nmax-length 12\nat-least-classes 3 lower upper digit lower\n")
    run = run_command("count p --length {each(8, 13)}")
    expect run.exit_code == 2 and run.stdout == "" and run.stderr.contains("p:6")
  })
}

test "characters where a class's name belongs aren't left out of the count" with scenarios {
  line = each("class a-zA-Z 0-9", `class \s-~ é`, "class !?$ 0-9", "class letter\u{a0}a-z A-Z")
  with_tool(() => {
    write_file("unnamed", "{line}\nmax-length 2")
    run = run_command("count unnamed")
    expect run.exit_code == 2 and run.stdout == ""
    expect run.stderr.starts_with("passcount: unnamed:1: a class needs a name")
  })
}

test "a class's name can't carry a command to the terminal" with scenarios {
  with_tool(() => {
    write_file("escape", "class x\u{1b}[2J a-z\nmax-length 2\nat-least 1 x\u{1b}[2J")
    run = run_command("number escape", input: "\n")
    expect run.exit_code == 2 and run.stdout == "" and not run.stderr.contains("\u{1b}")
  })
}

test "a class's name can't swallow a range through a letter that looks like a space"
    with scenarios {
  with_tool(() => {
    write_file("p", "max-length 8\nclass lower\u{3164}a-z A-Z\n")
    expect run_command("count p")
      == failure(2, "p:2: a class needs a name without U+3164, which is easily misread")
  })
}

test "a pasted dash or space is refused, and doesn't change the policy" with scenarios {
  (command, text, line, code) = each(
    ("count", "class lower a\u{2013}z\nmin-length 8\nmax-length 8\n", 1, "2013"),
    ("number", "class lower a-z\nmin-length 4\nmax-length 4\nban pass\u{a0}\n", 4, "00A0"),
    ("generate", "class symbol !?\u{200b}\nmin-length 2\nmax-length 2\n", 1, "200B"),
  )

  advice = "retype or remove it, or write \\u\{{code}} if it's meant"
  with_tool(() => {
    write_file("pasted", text)
    expect run_command("{command} pasted", input: "pass\n")
      == failure(2, "pasted:{line}: U+{code} is easily misread: {advice}")
  })
}

test "an invisible character can't disable a ban" with scenarios {
  advice = `retype or remove it, or write \u{FE0F} if it's meant`
  with_tool(() => {
    write_file("pasted", "class lower a-z\nmin-length 8\nmax-length 8\nban pass\u{fe0f}\n")
    expect run_command("{each("number", "report")} pasted", input: "password\n")
      == failure(2, "pasted:4: U+FE0F is easily misread: {advice}")
  })
}

test "an invisible character may be in a comment, an escape or the middle of a range"
    with scenarios {
  class = "class x a\\u\{FE0F} \u{3163}-\u{3165}"
  with_tool(() => {
    write_file("meant", "# \u{fe0f} is fine here\n{class}\nmax-length 2\nban a\\u\{fe0f}\n")
    expect run_command("count meant") == CommandResult { stdout: "30\n" }
  })
}

test "an easily misread character can be written on purpose" with scenarios {
  odd = """
    # On purpose \u{2013}\u{a0}four characters
    class odd a\\u\{2013}z \\u\{a0}
    min-length 2
    max-length 2
    ban a\\u\{0000A0}
    """

  with_tool(() => {
    write_file("odd", odd)
    expect run_command("count odd") == CommandResult { stdout: "15\n" }
    expect run_command("report odd").stdout.contains(`5  ban a\u{0000A0}  `)
    expect run_command("password odd 14") == CommandResult { stdout: "\u{2013}\u{2013}\n" }

    // Passwords are taken literally.
    expect run_command("number odd", input: "a\u{2013}\na\u{a0}\na\\u\{7A}").stdout.lines() == [
      "2",
      `invalid: it breaks ban a\u{0000A0} (line 5)`,
      "invalid: it's longer than max-length 2",
    ]

    write_file("latin", "class latin \\u\{A0}-ÿ a\\u\{2D}z\nmin-length 1\nmax-length 1\n")
    expect run_command("count latin") == CommandResult { stdout: "99\n" }
  })
}

test "an escape can't give a control character or a surrogate" with scenarios {
  text =
    each("class odd a\\u\{1B}\nmax-length 1\n", "class lower a-z\nmax-length 1\nban \\u\{D800}\n")
  with_tool(() => {
    write_file("bad", text)
    run = run_command("count bad")
    expect run.exit_code == 2 and run.stdout == ""
  })
}

test "a range of symbols that takes in letters or digits is refused" with scenarios {
  classes = "class lower a-z\nclass digit 0-9\nclass symbol .-_"
  advice = `write .\-_ for just those three characters, or \u{2E}-_ for the range`
  with_tool(() => {
    write_file("dashed", "{classes}\nmin-length 8\nmax-length 8\nat-least 1 symbol\n")
    expect run_command("number dashed", input: "assword1\n")
      == failure(2, "dashed:3: .-_ would take in letters or digits: {advice}")
  })
}

test "a range of symbols is still refused if an end has a backslash" with scenarios {
  advice = `write \#\-_ for just those three characters, or \u{23}-_ for the range`
  with_tool(() => {
    write_file("p", "class lower a-z\nmax-length 8\nclass symbol ! \\#-_\n")
    expect run_command("count p")
      == failure(2, "p:3: \\#-_ would take in letters or digits: {advice}")
  })
}

test "a range with spaces around its dash is refused" with scenarios {
  advice = `write a range with no spaces, as in a-z, or the dash itself as \-`
  with_tool(() => {
    write_file("spaced", "min-length 8\nclass lower a - z\nmax-length 8\n")
    expect run_command("count spaced")
      == failure(2, "spaced:2: a dash between two words is unclear: {advice}")
  })
}

test "a dash that can only mean one thing is accepted" with scenarios {
  classes = [
    `class three .\-_`,
    `class wide \u{2E}-_`,
    "class all !-~",
    `class spaced \s-~`,
    "class low !-@",
    "class two _ -",
  ]

  rules = "max-length 2\nat-least 1 three\nstarts-with wide\nat-most 1 low\nat-most 1 two"
  with_tool(() => {
    write_file("clear", "{classes.join("\n")}\n{rules}")
    expect run_command("count clear") == CommandResult { stdout: "266\n" }
  })
}
