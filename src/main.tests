// Runs the real main on a plain move, on invalid input and with bad options.
import server/scenarios { CommandResult, read_file, run_command, write_file }
import ./commands { command, sample_books, with_tool, write_decisions }

test "it writes the tree, and changes nothing in a record but its subjects" with scenarios {
  with_tool(() => {
    expect run_command(command()).exit_code == 0
    expect read_file("new/tree.csv")
      == "id,name,parent,depth\nmusic,music,,1\nmt,mt,music,2\nmedicine,medicine,,1\n"
    expect read_file("new/books.csv") == sample_books.replace("drums", "mt|medicine")
  })
}

test "it writes the cross-references" with scenarios {
  with_tool(() => {
    expect run_command(command()).exit_code == 0
    expect read_file("new/cross_references.csv") == """
      from,from_name,kind,to,to_name
      drums,drums,see,mt,mt
      medicine,medicine,see also,mt,mt

      """
  })
}

test "a loop is turned so that one tag keeps all of a book's routes" with scenarios {
  with_tool(() => {
    write_file("web.csv", "id,broader\nrhythm,meter\nmeter,rhythm\ndrums,rhythm\n")
    write_file("books.csv", "id,subjects\nb1,drums\n")
    expect run_command(command(max_depth: 3, max_tags: 1)).stdout == """
      Subjects: 3 in the tree, 0 folded
      Loops broken: 1
      Books: 1 in all, 0 with added tags, 0 with lost routes
      Tags added: 0
      Routes: 3 before, 3 after
        gained: 0
        kept by added tags: 0
        lost to the depth limit: 0
        lost to tag limits: 0

      """
    expect read_file("new/tree.csv")
      == "id,name,parent,depth\nmeter,meter,,1\nrhythm,rhythm,meter,2\ndrums,drums,rhythm,3\n"
  })
}

test "a book that comes with too many tags keeps the most useful, in their order" with scenarios {
  with_tool(() => {
    write_file("web.csv", "id,broader\nmusic,\nmedicine,\nlaw,\njazz,music\nclinics,medicine\n")
    write_file("books.csv", "id,subjects,tag_limit\nb1,music|jazz|law,\nb2,law|jazz|clinics,\n")
    expect run_command(command()).stdout == """
      Subjects: 5 in the tree, 0 folded
      Loops broken: 0
      Books: 2 in all, 0 with added tags, 1 with lost routes
      Tags added: 0
      Routes: 8 before, 7 after
        gained: 0
        kept by added tags: 0
        lost to the depth limit: 0
        lost to tag limits: 1

      """
    expect read_file("new/books.csv") == "id,subjects,tag_limit\nb1,jazz|law,\nb2,jazz|clinics,\n"
  })
}

test "a spreadsheet's untidy export is moved like any other" with scenarios {
  with_tool(() => {
    write_file(
      "web.csv",
      "\u{feff}Note, Broader ,ID,Note\r\nx,music,music,y\r\n,|music| , jazz ,\r\n",
    )
    write_file("books.csv", "Subjects,ID\r\njazz| jazz |,b1\r\n,b2\r\n")
    expect run_command(command(max_tags: 1)).stdout == """
      Subjects: 2 in the tree, 0 folded
      Loops broken: 1
      Books: 2 in all, 0 with added tags, 0 with lost routes
      Tags added: 0
      Routes: 2 before, 2 after
        gained: 0
        kept by added tags: 0
        lost to the depth limit: 0
        lost to tag limits: 0

      """
  })
}

test "files with no rows give results with no rows" with scenarios {
  with_tool(() => {
    write_file("web.csv", "id,broader\n")
    write_file("books.csv", "id,subjects\n")
    run = run_command(command(max_depth: each(1, 2), max_tags: each(1, 2)))
    expect run.exit_code == 0 and run.stdout == """
      Subjects: 0 in the tree, 0 folded
      Loops broken: 0
      Books: 0 in all, 0 with added tags, 0 with lost routes
      Tags added: 0
      Routes: 0 before, 0 after
        gained: 0
        kept by added tags: 0
        lost to the depth limit: 0
        lost to tag limits: 0

      """
    expect read_file("new/tree.csv") == "id,name,parent,depth\n"
  })
}

test "a column called Tag limit gives a book its limit, and keeps its name" with scenarios {
  with_tool(() => {
    write_file("web.csv", "id,broader\na,\nb,\nc,a|b\n")
    write_file("books.csv", "id,subjects,Tag limit,max_tags\nb1,c,1,\nb2,c,,1\n")
    expect run_command(command(max_depth: 3, max_tags: 3)).stdout == """
      Subjects: 3 in the tree, 0 folded
      Loops broken: 0
      Books: 2 in all, 1 with added tags, 1 with lost routes
      Tags added: 1
      Routes: 6 before, 5 after
        gained: 0
        kept by added tags: 1
        lost to the depth limit: 0
        lost to tag limits: 1

      """
    expect read_file("new/books.csv") == "id,subjects,Tag limit,max_tags\nb1,c,1,\nb2,c|b,,1\n"
  })
}

test "two spellings of tag_limit in one file are invalid" with scenarios {
  with_tool(() => {
    write_file("books.csv", "id,subjects,tag-limit,TagLimit\nb1,mt,1,2\n")
    expect run_command(command()) == CommandResult {
      exit_code: 1,
      stderr: "subject-tree: books.csv:1: two columns are called tag_limit\n",
    }
  })
}

test "invalid input is reported by file and line, and nothing is written" with scenarios {
  with_tool(() => {
    write_file("books.csv", "id,subjects\nb1,art\n,mt\n")
    expect run_command(command()) == CommandResult {
      exit_code: 1,
      stderr: "subject-tree: books.csv:2: the thesaurus has no subject \"art\"\n"
        + "subject-tree: books.csv:3: the id is blank\n",
    }

    expect read_file("new/tree.csv") is none
  })
}

test "an invalid thesaurus is reported before invalid books or a full folder" with scenarios {
  with_tool(() => {
    write_file("web.csv", "id,broader\nmusic,\njazz,Music\n")
    write_file("books.csv", "id,subjects\nb1,blues\n")
    write_file("new/keep.txt", "an earlier run\n")
    expect run_command(command(max_depth: 3, max_tags: 3)) == CommandResult {
      exit_code: 1,
      stderr: "subject-tree: web.csv:3: the thesaurus has no subject \"Music\"\n",
    }
  })
}

test "a missing file or a bad option exits with 2" with scenarios {
  with_tool(() => {
    expect run_command(each(command(thesaurus: "gone.csv"), command(books: "gone.csv")))
      == CommandResult { exit_code: 2, stderr: "subject-tree: gone.csv: no such file or folder\n" }
    expect run_command(command(max_depth: 0)).exit_code == 2
    expect run_command(command(max_tags: 0)).exit_code == 2
  })
}

test "a second decisions file is refused, so that the first isn't ignored" with scenarios {
  with_tool(() => {
    write_file("web.csv", "id,broader\na,\nb,\nc,a|b\n")
    write_file("books.csv", "id,subjects\nb1,c\n")
    write_file("d1.csv", "action,id,broader\nstrike,c,b\n")
    write_file("d2.csv", "action,id,broader\nplace,c,a\n")
    run = run_command(command(decisions: "d1.csv") + " --decisions d2.csv")
    expect run.exit_code == 2 and run.stdout == "" and run.stderr.contains("--decisions")
    expect read_file("new/books.csv") is none
  })
}

test "any option that's given twice is refused by name, even with the same value" with scenarios {
  (name, again) = each(
    ("--max-depth", "--max-depth 2"),
    ("--max-tags", "--max-tags=3"),
    ("--out", "--out other"),
    ("--out", "-o new"),
    ("--decisions", "--decisions d.csv"),
    ("--separator", "--separator ,"),
  )
  all_once = command(decisions: "d.csv", separator: ",")
  with_tool(() => {
    write_decisions("")
    run = run_command(each("{all_once} {again}", "{again} {all_once}"))
    expect run.exit_code == 2 and run.stdout == ""
    expect run.stderr.contains("{name} was given twice")
    expect read_file("new/tree.csv") is none and read_file("other/tree.csv") is none
  })
}
