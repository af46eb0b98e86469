// Runs the real main with --separator.
import server/scenarios { CommandResult, read_file, run_command, write_file }
import ./commands { command, with_tool, write_decisions }

fn write_swing_catalog(books: Str) {
  write_file("web.csv", "id,broader\nmusic,\ndance,\njazz,music\nswing,jazz|dance\n")
  write_file("books.csv", books)
}

fn write_rock_catalog(subjects: Str) {
  write_file("web.csv", "id,broader\njazz,\nrock;pop,\n\"rock,roll\",\nbop;cool,jazz\n")
  write_file("books.csv", "id,subjects,tag_limit\n{subjects}")
}

test "the separator goes between a book's ids, even if its tags didn't change" with scenarios {
  with_tool(() => {
    write_swing_catalog("id,subjects,tag_limit\nb1,jazz|dance,\nb2,swing|jazz,\nb3,music,\n")
    expect run_command(command(max_depth: 3, max_tags: 3, separator: ";")).stdout == """
      Subjects: 4 in the tree, 0 folded
      Loops broken: 0
      Books: 3 in all, 0 with added tags, 0 with lost routes
      Tags added: 0
      Routes: 8 before, 8 after
        gained: 0
        kept by added tags: 0
        lost to the depth limit: 0
        lost to tag limits: 0

      """
    expect read_file("new/books.csv")
      == "id,subjects,tag_limit\nb1,jazz;dance,\nb2,swing;jazz,\nb3,music,\n"

    again = run_command(command(books: "new/books.csv", max_depth: 3, max_tags: 3, out: "again"))
    expect again.exit_code == 1 and again.stderr.contains("jazz;dance")
  })
}

test "a comma as the separator gets its cell quoted, with decisions too" with scenarios {
  with_tool(() => {
    write_swing_catalog("id,subjects,tag_limit\nb1,swing,\nb2,swing,1\nb3,,\n")
    write_decisions("place,swing,jazz\n")
    expect run_command(command(max_depth: 3, decisions: "d.csv", separator: ",")).stdout == """
      Subjects: 4 in the tree, 0 folded
      Loops broken: 0
      Decisions: 0 struck, 1 placed
      Books: 3 in all, 1 with added tags, 1 with lost routes
      Tags added: 1
      Routes: 8 before, 7 after
        gained: 0
        kept by added tags: 1
        lost to the depth limit: 0
        lost to tag limits: 1
        lost to struck links: 0

      """
    expect read_file("new/books.csv")
      == "id,subjects,tag_limit\nb1,\"swing,dance\",\nb2,swing,1\nb3,,\n"

    again = run_command(command(books: "new/books.csv", max_depth: 3, out: "again"))
    expect again.exit_code == 1 and again.stderr.contains("swing,dance")
  })
}

test "a separator may be several characters, and its spaces count" with scenarios {
  with_tool(() => {
    write_file("web.csv", "id,broader\nmusic,\ndance,\njazz,music\nswing,jazz|dance\nlindy,swing\n")
    write_file("books.csv", "id,subjects,tag_limit\nb1,lindy,\nb2,dance|jazz,\nb3,jazz,\n")
    expect run_command(command(max_tags: 3, separator: " || ")).stdout == """
      Subjects: 4 in the tree, 1 folded
      Loops broken: 0
      Books: 3 in all, 1 with added tags, 1 with lost routes
      Tags added: 1
      Routes: 10 before, 9 after
        gained: 0
        kept by added tags: 2
        lost to the depth limit: 1
        lost to tag limits: 0

      """
    expect read_file("new/books.csv")
      == "id,subjects,tag_limit\nb1,swing || jazz,\nb2,dance || jazz,\nb3,jazz,\n"
  })
}

test "a separator is used as it's given, and only in the subjects column" with scenarios {
  separator = each("; ", " ", "\t", "--", "-h", `\n`, "·", "\u{10fe80}")
  with_tool(() => {
    write_swing_catalog("id,title,subjects\nb|1,Either|Or; a,jazz|dance\n")
    expect run_command(command(max_depth: 3, max_tags: 3, separator: separator)).exit_code == 0
    expect read_file("new/books.csv")
      == "id,title,subjects\nb|1,Either|Or; a,jazz{separator}dance\n"
  })
}

test "the input is still read with |" with scenarios {
  with_tool(() => {
    write_swing_catalog("id,subjects\nb1,jazz;dance\n")
    expect run_command(command(max_depth: 3, max_tags: 3, separator: ";")) == CommandResult {
      exit_code: 1,
      stderr: "subject-tree: books.csv:2: the thesaurus has no subject \"jazz;dance\"\n",
    }
  })
}

test "the help describes the separator" with scenarios {
  with_tool(() => {
    expect run_command("--help").stdout.contains("--separator TEXT  what goes between a book's ids")
  })
}

test "a separator that's empty or has a line break is a bad option" with scenarios {
  separator = each("", ";\n", "\r", "a\nb")
  with_tool(() => {
    expect run_command(command(max_depth: 3, max_tags: 3, separator: separator)) == CommandResult {
      exit_code: 2,
      stderr: "subject-tree: --separator has to be one line of UTF-8 text, and can't be empty\n",
    }

    expect read_file("new/books.csv") is none
  })
}

test "a separator that would split a saved id is refused, with each such book" with scenarios {
  with_tool(() => {
    write_file("web.csv", "id,broader\nrock,\npop,\nrock;pop,\nfusion,rock|rock;pop\n")
    write_file("books.csv", "id,subjects\nb1,rock;pop\nb2,rock|pop\nb3,fusion|rock\n")
    write_decisions("place,fusion,rock\n")
    expect run_command(command(max_tags: 3, decisions: "d.csv", separator: ";")) == CommandResult {
      exit_code: 2,
      stderr: "subject-tree: books.csv:2: --separator \";\" would split an id in \"rock;pop\"\n"
        + "subject-tree: books.csv:4: --separator \";\" would split an id in \"fusion|rock|rock;pop\"\n",
    }

    expect read_file("new/books.csv") is none
  })
}

test "an id may hold the separator if it's folded or on no book, or hold a part of it"
    with scenarios {
  separator = each(";;", "; ;", ";\t", " / ")
  with_tool(() => {
    write_file(
      "web.csv",
      "id,broader\nrock,\nr;b/x,\nhard{separator}fast,rock\nun{separator}used,\n",
    )
    write_file("books.csv", "id,subjects\nb1,hard{separator}fast|r;b/x\n")
    expect run_command(command(max_depth: 1, max_tags: 3, separator: separator)).exit_code == 0
    expect read_file("new/books.csv") == "id,subjects\nb1,rock{separator}r;b/x\n"
  })
}

test "an id that runs into the separator is refused only before another id" with scenarios {
  with_tool(() => {
    write_file("web.csv", "id,broader\na:,\n:b,\nc,\n")
    write_file("books.csv", "id,subjects\nb1,a:|c\n")
    expect run_command(command(max_depth: 3, max_tags: 3, separator: "::")).exit_code == 2

    write_file("books.csv", "id,subjects\nb1,c|:b|a:\n")
    expect run_command(command(max_depth: 3, max_tags: 3, separator: "::")).exit_code == 0
    expect read_file("new/books.csv") == "id,subjects\nb1,c:::b::a:\n"
  })
}

test "only the book whose id runs into the separator is listed" with scenarios {
  with_tool(() => {
    write_file("web.csv", "id,broader\nmusic:,\njazz,\n")
    write_file("books.csv", "id,subjects\nb1,jazz|music:\nb2,music:|jazz\n")
    expect run_command(command(max_depth: 1, separator: "::")) == CommandResult {
      exit_code: 2,
      stderr: "subject-tree: books.csv:3: --separator \"::\" would split an id in \"music:|jazz\"\n",
    }
  })
}

test "a semicolon with a space is refused if the semicolon would split an id" with scenarios {
  with_tool(() => {
    write_rock_catalog("b1,jazz,\nb2,rock;pop|jazz,\n")
    expect run_command(command(max_depth: 1, max_tags: 3, separator: "; ")) == CommandResult {
      exit_code: 2,
      stderr: "subject-tree: books.csv:3: --separator \"; \" would split an id in \"rock;pop|jazz\"\n",
    }

    expect read_file("new/books.csv") is none
  })
}

test "an id may hold the other mark, or this one if it's folded or on no book" with scenarios {
  with_tool(() => {
    write_rock_catalog("b1,\"rock,roll|bop;cool\",\n")
    expect run_command(command(max_depth: 1, max_tags: 3, separator: " ; ")).stdout == """
      Subjects: 3 in the tree, 1 folded
      Loops broken: 0
      Books: 1 in all, 0 with added tags, 1 with lost routes
      Tags added: 0
      Routes: 3 before, 2 after
        gained: 0
        kept by added tags: 0
        lost to the depth limit: 1
        lost to tag limits: 0

      """
    expect read_file("new/books.csv") == "id,subjects,tag_limit\nb1,\"rock,roll ; jazz\",\n"
  })
}
