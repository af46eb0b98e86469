// These tests run the real main on a simulated machine.
import server/scenarios {
  CommandResult, check_all_or_nothing, check_concurrent, main_host, read_file, run_command,
  write_file,
}
import ./commands { command, sample_books, with_tool, write_decisions }

test "it writes the tree, and changes nothing in a record but its subjects" with scenarios {
  with_tool(() => {
    expect run_command(command()).exit_code == 0
    expect read_file("new/tree.csv")
      == "id,name,parent,depth\nmusic,music,,1\nmt,mt,music,2\nmedicine,medicine,,1\n"
    expect read_file("new/books.csv") == sample_books.replace("drums", "mt|medicine")
  })
}

test "it writes the cross-references" with scenarios {
  with_tool(() => {
    expect run_command(command()).exit_code == 0
    expect read_file("new/cross_references.csv") == """
      from,from_name,kind,to,to_name
      drums,drums,see,mt,mt
      medicine,medicine,see also,mt,mt

      """
  })
}

test "files with no rows give results with no rows" with scenarios {
  with_tool(() => {
    write_file("web.csv", "id,broader\n")
    write_file("books.csv", "id,subjects\n")
    expect run_command(command()).exit_code == 0
    expect read_file("new/tree.csv") == "id,name,parent,depth\n"
  })
}

test "invalid input is reported by file and line, and nothing is written" with scenarios {
  with_tool(() => {
    write_file("books.csv", "id,subjects\nb1,art\n,mt\n")
    expect run_command(command()) == CommandResult {
      exit_code: 1,
      stderr: "subject-tree: books.csv:2: the thesaurus has no subject \"art\"\n"
        + "subject-tree: books.csv:3: the id is blank\n",
    }

    expect read_file("new/tree.csv") is none
  })
}

test "a missing file or a bad option exits with 2" with scenarios {
  with_tool(() => {
    expect run_command(command(thesaurus: "gone.csv"))
      == CommandResult { exit_code: 2, stderr: "subject-tree: gone.csv: no such file or folder\n" }
    expect run_command(command(max_depth: 0)).exit_code == 2
    expect run_command(command(max_tags: 0)).exit_code == 2
  })
}

test "a struck link gives no parent, no tag and no cross-reference" with scenarios {
  with_tool(() => {
    write_decisions("strike,mt,music\n")
    expect run_command(command(decisions: "d.csv")).exit_code == 0
    expect read_file("new/tree.csv")
      == "id,name,parent,depth\nmusic,music,,1\nmedicine,medicine,,1\nmt,mt,medicine,2\n"
    expect read_file("new/books.csv") == sample_books.replace("drums", "mt")
    expect read_file("new/cross_references.csv")
      == "from,from_name,kind,to,to_name\ndrums,drums,see,mt,mt\n"
  })
}

test "bad decisions are refused, once the other two files have passed" with scenarios {
  with_tool(() => {
    expect run_command(command(decisions: "d.csv"))
      == CommandResult { exit_code: 2, stderr: "subject-tree: d.csv: no such file or folder\n" }

    write_decisions("cut,mt,music\n")
    expect run_command(command(decisions: "d.csv")) == CommandResult {
      exit_code: 1,
      stderr: "subject-tree: d.csv:2: there's no action \"cut\"\n",
    }

    expect read_file("new/tree.csv") is none

    write_file("books.csv", "id,subjects\n,mt\n")
    expect run_command(command(decisions: "d.csv"))
      == CommandResult { exit_code: 1, stderr: "subject-tree: books.csv:2: the id is blank\n" }
  })
}

fn write_therapy_catalog() {
  write_file(
    "web.csv",
    "id,broader\narts,\nmusic,arts\nmedicine,\ntherapy,medicine\npsychology,\n"
      + "music-therapy,music|therapy|psychology\ndrum-circles,music-therapy\n",
  )
  write_file(
    "books.csv",
    "id,subjects,tag_limit\nb1,music-therapy,\nb2,drum-circles,\n"
      + "b3,music-therapy,2\nb4,therapy,\n",
  )
}

test "a placed subject's old links still give routes and cross-references" with scenarios {
  with_tool(() => {
    write_therapy_catalog()
    write_decisions("place,music-therapy,therapy\n")
    expect run_command(command(max_depth: 3, max_tags: 3, decisions: "d.csv")).stdout == """
      Subjects: 6 in the tree, 1 folded
      Loops broken: 0
      Decisions: 0 struck, 1 placed
      Books: 4 in all, 3 with added tags, 2 with lost routes
      Tags added: 5
      Routes: 21 before, 19 after
        gained: 0
        kept by added tags: 8
        lost to the depth limit: 1
        lost to tag limits: 1
        lost to struck links: 0

      """
    expect read_file("new/cross_references.csv") == """
      from,from_name,kind,to,to_name
      music,music,see also,music-therapy,music-therapy
      psychology,psychology,see also,music-therapy,music-therapy
      drum-circles,drum-circles,see,music-therapy,music-therapy

      """
  })
}

test "a place further up saves a subject from folding" with scenarios {
  with_tool(() => {
    write_therapy_catalog()
    write_file(
      "d.csv",
      "Action,id,broader,note\n Place ,drum-circles,music,save it\n"
        + "place,music-therapy,therapy,\nplace,music-therapy,therapy,said twice\n",
    )
    expect run_command(command(max_depth: 3, max_tags: 4, decisions: "d.csv")).stdout == """
      Subjects: 7 in the tree, 0 folded
      Loops broken: 0
      Decisions: 0 struck, 2 placed
      Books: 4 in all, 3 with added tags, 1 with lost routes
      Tags added: 5
      Routes: 21 before, 20 after
        gained: 0
        kept by added tags: 9
        lost to the depth limit: 0
        lost to tag limits: 1
        lost to struck links: 0

      """
  })
}

test "a place can close a loop, whose top is then an unplaced subject" with scenarios {
  with_tool(() => {
    write_file(
      "web.csv",
      "id,broader\narts,\nmusic,arts\nrhythm,music|meter\nmeter,rhythm\njazz,music\n",
    )
    write_file("books.csv", "id,subjects,tag_limit\nb1,rhythm,\nb2,jazz,\nb3,jazz,1\n")
    write_decisions("place,rhythm,meter\nplace,jazz,\n")
    expect run_command(command(max_depth: 3, decisions: "d.csv")).stdout == """
      Subjects: 5 in the tree, 0 folded
      Loops broken: 1
      Decisions: 0 struck, 2 placed
      Books: 3 in all, 2 with added tags, 1 with lost routes
      Tags added: 2
      Routes: 10 before, 8 after
        gained: 0
        kept by added tags: 4
        lost to the depth limit: 0
        lost to tag limits: 2
        lost to struck links: 0

      """
    expect read_file("new/tree.csv") is some(tree)
      and tree.ends_with("meter,meter,,1\nrhythm,rhythm,meter,2\njazz,jazz,,1\n")
  })
}

test "each place that's over the depth limit is refused, with its depth" with scenarios {
  with_tool(() => {
    write_therapy_catalog()
    write_decisions("place,music-therapy,therapy\nplace,drum-circles,music-therapy\n")
    expect run_command(command(max_depth: 3, max_tags: 3, decisions: "d.csv")) == CommandResult {
      exit_code: 1,
      stderr: "subject-tree: d.csv:3: \"drum-circles\" would have depth 4, over the limit of 3\n",
    }

    expect run_command(command(max_tags: 3, decisions: "d.csv")).stderr == """
      subject-tree: d.csv:2: "music-therapy" would have depth 3, over the limit of 2
      subject-tree: d.csv:3: "drum-circles" would have depth 4, over the limit of 2

      """
    expect read_file("new/tree.csv") is none
  })
}

test "a place that a later strike cuts off is refused" with scenarios {
  with_tool(() => {
    write_therapy_catalog()
    write_decisions("place,drum-circles,arts\nstrike,music-therapy,music\n")
    expect run_command(command(max_depth: 3, max_tags: 3, decisions: "d.csv")) == CommandResult {
      exit_code: 1,
      stderr: "subject-tree: d.csv:2: \"arts\" isn't above \"drum-circles\"\n",
    }
  })
}

test "freeze.csv has the strikes in the thesaurus's order, then the tree, unescaped"
    with scenarios {
  with_tool(() => {
    write_file("web.csv", "id,name,broader\ndrums,=D,music|-x|art\nmusic,M,art\nart,A,\n-x,X,\n")
    write_decisions("strike,music,art\nstrike,drums,art\nstrike,drums,music\nstrike,drums,art\n")
    expect run_command(command(decisions: "d.csv")).exit_code == 0
    expect read_file("new/freeze.csv") == """
      action,id,broader,name
      strike,drums,music,=D
      strike,drums,art,=D
      strike,music,art,M
      place,music,,M
      place,art,,A
      place,-x,,X
      place,drums,-x,=D

      """
  })
}

test "a frozen tree stays as it is when new books would move a subject" with scenarios {
  with_tool(() => {
    write_file("web.csv", "id,broader\nmusic,\nmedicine,\nmusic-therapy,music|medicine\n")
    first = "id,subjects,tag_limit\nb1,music-therapy|music,\n"
    write_file("books.csv", first)
    write_file("later.csv", "{first}b2,music-therapy|medicine,\nb3,music-therapy|medicine,\n")
    expect run_command(command(max_tags: 3, out: "out")).stdout == """
      Subjects: 3 in the tree, 0 folded
      Loops broken: 0
      Books: 1 in all, 0 with added tags, 0 with lost routes
      Tags added: 0
      Routes: 3 before, 3 after
        gained: 0
        kept by added tags: 0
        lost to the depth limit: 0
        lost to tag limits: 0

      """

    run = run_command(
      command(books: "later.csv", max_tags: 3, out: "again", decisions: "out/freeze.csv")
    )
    expect run.stdout == """
      Subjects: 3 in the tree, 0 folded
      Loops broken: 0
      Decisions: 0 struck, 3 placed
      Books: 3 in all, 2 with added tags, 0 with lost routes
      Tags added: 2
      Routes: 9 before, 9 after
        gained: 0
        kept by added tags: 2
        lost to the depth limit: 0
        lost to tag limits: 0
        lost to struck links: 0

      """
    expect read_file("again/tree.csv") == read_file("out/tree.csv")

    expect run_command(command(books: "later.csv", max_tags: 3, out: "unfrozen")).exit_code == 0
    expect read_file("unfrozen/tree.csv") != read_file("out/tree.csv")
  })
}

test "a loop's top isn't chosen to save a place, but placing the top does" with scenarios {
  with_tool(() => {
    write_file("web.csv", "id,broader\na,b\nb,a\nunder-a,a\nunder-b,b\n")
    write_file("books.csv", "id,subjects\nb1,under-a\n")
    write_decisions("place,under-b,b\n")
    expect run_command(command(decisions: "d.csv")).stderr
      == "subject-tree: d.csv:2: \"under-b\" would have depth 3, over the limit of 2\n"

    write_decisions("place,under-b,b\nplace,b,\n")
    expect run_command(command(decisions: "d.csv")).exit_code == 0
  })
}

test "books come into a loop by a placed subject's new link, and not its old one" with scenarios {
  with_tool(() => {
    write_file("web.csv", "id,broader\na,b\nb,a\nc,a\n")
    write_file("books.csv", "id,subjects\nb1,c\n")
    write_decisions("place,c,b\n")
    expect run_command(command(max_depth: 3, decisions: "d.csv")).exit_code == 0
    expect read_file("new/tree.csv") == "id,name,parent,depth\nb,b,,1\na,a,b,2\nc,c,b,2\n"
  })
}

test "a second decisions file is refused, so that the first isn't ignored" with scenarios {
  with_tool(() => {
    write_file("web.csv", "id,broader\na,\nb,\nc,a|b\n")
    write_file("books.csv", "id,subjects\nb1,c\n")
    write_file("d1.csv", "action,id,broader\nstrike,c,b\n")
    write_file("d2.csv", "action,id,broader\nplace,c,a\n")
    run = run_command(command(decisions: "d1.csv") + " --decisions d2.csv")
    expect run.exit_code == 2 and run.stdout == "" and run.stderr.contains("--decisions")
    expect read_file("new/books.csv") is none
  })
}

test "any option that's given twice is refused by name, even with the same value" with scenarios {
  (name, again) = each(
    ("--max-depth", "--max-depth 2"),
    ("--max-tags", "--max-tags=3"),
    ("--out", "--out other"),
    ("--out", "-o new"),
    ("--decisions", "--decisions d.csv"),
    ("--separator", "--separator ,"),
  )
  all_once = command(decisions: "d.csv", separator: ",")
  with_tool(() => {
    write_decisions("")
    run = run_command(each("{all_once} {again}", "{again} {all_once}"))
    expect run.exit_code == 2 and run.stdout == ""
    expect run.stderr.contains("{name} was given twice")
    expect read_file("new/tree.csv") is none and read_file("other/tree.csv") is none
  })
}

test "a column called Tag limit gives a book its limit, and keeps its name" with scenarios {
  with_tool(() => {
    write_file("web.csv", "id,broader\na,\nb,\nc,a|b\n")
    write_file("books.csv", "id,subjects,Tag limit,max_tags\nb1,c,1,\nb2,c,,1\n")
    expect run_command(command(max_depth: 3, max_tags: 3)).stdout == """
      Subjects: 3 in the tree, 0 folded
      Loops broken: 0
      Books: 2 in all, 1 with added tags, 1 with lost routes
      Tags added: 1
      Routes: 6 before, 5 after
        gained: 0
        kept by added tags: 1
        lost to the depth limit: 0
        lost to tag limits: 1

      """
    expect read_file("new/books.csv") == "id,subjects,Tag limit,max_tags\nb1,c,1,\nb2,c|b,,1\n"
  })
}

test "two spellings of tag_limit in one file are invalid" with scenarios {
  with_tool(() => {
    write_file("books.csv", "id,subjects,tag-limit,TagLimit\nb1,mt,1,2\n")
    expect run_command(command()) == CommandResult {
      exit_code: 1,
      stderr: "subject-tree: books.csv:1: two columns are called tag_limit\n",
    }
  })
}
