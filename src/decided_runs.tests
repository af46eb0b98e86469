// Runs the real main with strikes, places and freezes. decisions.tests covers reading them.
import server/scenarios { CommandResult, read_file, run_command, write_file }
import ./commands { command, sample_books, with_tool, write_decisions }

fn write_therapy_catalog() {
  write_file(
    "web.csv",
    "id,broader\narts,\nmusic,arts\nmedicine,\ntherapy,medicine\npsychology,\n"
      + "music-therapy,music|therapy|psychology\ndrum-circles,music-therapy\n",
  )
  write_file(
    "books.csv",
    "id,subjects,tag_limit\nb1,music-therapy,\nb2,drum-circles,\n"
      + "b3,music-therapy,2\nb4,therapy,\n",
  )
}

test "a struck link gives no parent, no tag and no cross-reference" with scenarios {
  with_tool(() => {
    write_decisions("strike,mt,music\n")
    expect run_command(command(decisions: "d.csv")).exit_code == 0
    expect read_file("new/tree.csv")
      == "id,name,parent,depth\nmusic,music,,1\nmedicine,medicine,,1\nmt,mt,medicine,2\n"
    expect read_file("new/books.csv") == sample_books.replace("drums", "mt")
    expect read_file("new/cross_references.csv")
      == "from,from_name,kind,to,to_name\ndrums,drums,see,mt,mt\n"
  })
}

test "a placed subject's old links still give routes and cross-references" with scenarios {
  with_tool(() => {
    write_therapy_catalog()
    write_decisions("place,music-therapy,therapy\n")
    expect run_command(command(max_depth: 3, max_tags: 3, decisions: "d.csv")).stdout == """
      Subjects: 6 in the tree, 1 folded
      Loops broken: 0
      Decisions: 0 struck, 1 placed
      Books: 4 in all, 3 with added tags, 2 with lost routes
      Tags added: 5
      Routes: 21 before, 19 after
        gained: 0
        kept by added tags: 8
        lost to the depth limit: 1
        lost to tag limits: 1
        lost to struck links: 0

      """
    expect read_file("new/cross_references.csv") == """
      from,from_name,kind,to,to_name
      music,music,see also,music-therapy,music-therapy
      psychology,psychology,see also,music-therapy,music-therapy
      drum-circles,drum-circles,see,music-therapy,music-therapy

      """
  })
}

test "a place further up saves a subject from folding" with scenarios {
  with_tool(() => {
    write_therapy_catalog()
    write_file(
      "d.csv",
      "Action,id,broader,note\n Place ,drum-circles,music,save it\n"
        + "place,music-therapy,therapy,\nplace,music-therapy,therapy,said twice\n",
    )
    expect run_command(command(max_depth: 3, max_tags: 4, decisions: "d.csv")).stdout == """
      Subjects: 7 in the tree, 0 folded
      Loops broken: 0
      Decisions: 0 struck, 2 placed
      Books: 4 in all, 3 with added tags, 1 with lost routes
      Tags added: 5
      Routes: 21 before, 20 after
        gained: 0
        kept by added tags: 9
        lost to the depth limit: 0
        lost to tag limits: 1
        lost to struck links: 0

      """
  })
}

test "a place can close a loop, whose top is then an unplaced subject" with scenarios {
  with_tool(() => {
    write_file(
      "web.csv",
      "id,broader\narts,\nmusic,arts\nrhythm,music|meter\nmeter,rhythm\njazz,music\n",
    )
    write_file("books.csv", "id,subjects,tag_limit\nb1,rhythm,\nb2,jazz,\nb3,jazz,1\n")
    write_decisions("place,rhythm,meter\nplace,jazz,\n")
    expect run_command(command(max_depth: 3, decisions: "d.csv")).stdout == """
      Subjects: 5 in the tree, 0 folded
      Loops broken: 1
      Decisions: 0 struck, 2 placed
      Books: 3 in all, 2 with added tags, 1 with lost routes
      Tags added: 2
      Routes: 10 before, 8 after
        gained: 0
        kept by added tags: 4
        lost to the depth limit: 0
        lost to tag limits: 2
        lost to struck links: 0

      """
    expect read_file("new/tree.csv") is some(tree)
      and tree.ends_with("meter,meter,,1\nrhythm,rhythm,meter,2\njazz,jazz,,1\n")
  })
}

test "books come into a loop by a placed subject's new link, and not its old one" with scenarios {
  with_tool(() => {
    write_file("web.csv", "id,broader\na,b\nb,a\nc,a\n")
    write_file("books.csv", "id,subjects\nb1,c\n")
    write_decisions("place,c,b\n")
    expect run_command(command(max_depth: 3, decisions: "d.csv")).exit_code == 0
    expect read_file("new/tree.csv") == "id,name,parent,depth\nb,b,,1\na,a,b,2\nc,c,b,2\n"
  })
}

test "bad decisions are refused, once the other two files have passed" with scenarios {
  with_tool(() => {
    expect run_command(command(decisions: "d.csv"))
      == CommandResult { exit_code: 2, stderr: "subject-tree: d.csv: no such file or folder\n" }

    write_decisions("cut,mt,music\n")
    expect run_command(command(decisions: "d.csv")) == CommandResult {
      exit_code: 1,
      stderr: "subject-tree: d.csv:2: there's no action \"cut\"\n",
    }

    expect read_file("new/tree.csv") is none

    write_file("books.csv", "id,subjects\n,mt\n")
    expect run_command(command(decisions: "d.csv"))
      == CommandResult { exit_code: 1, stderr: "subject-tree: books.csv:2: the id is blank\n" }
  })
}

test "a place that a later strike cuts off is refused" with scenarios {
  with_tool(() => {
    write_therapy_catalog()
    write_decisions("place,drum-circles,arts\nstrike,music-therapy,music\n")
    expect run_command(command(max_depth: 3, max_tags: 3, decisions: "d.csv")) == CommandResult {
      exit_code: 1,
      stderr: "subject-tree: d.csv:2: \"arts\" isn't above \"drum-circles\"\n",
    }
  })
}

test "a circle of places is refused" with scenarios {
  with_tool(() => {
    write_file("web.csv", "id,broader\nrhythm,meter\nmeter,rhythm\n")
    write_file("books.csv", "id,subjects\nb1,meter\n")
    write_decisions("place,rhythm,meter\nplace,meter,rhythm\n")
    expect run_command(command(max_depth: 3, max_tags: 3, decisions: "d.csv")) == CommandResult {
      exit_code: 1,
      stderr: "subject-tree: d.csv:2: \"rhythm\" is in a circle of places\n"
        + "subject-tree: d.csv:3: \"meter\" is in a circle of places\n",
    }
  })
}

test "each place that's over the depth limit is refused, with its depth" with scenarios {
  with_tool(() => {
    write_therapy_catalog()
    write_decisions("place,music-therapy,therapy\nplace,drum-circles,music-therapy\n")
    expect run_command(command(max_depth: 3, max_tags: 3, decisions: "d.csv")) == CommandResult {
      exit_code: 1,
      stderr: "subject-tree: d.csv:3: \"drum-circles\" would have depth 4, over the limit of 3\n",
    }

    expect run_command(command(max_tags: 3, decisions: "d.csv")).stderr == """
      subject-tree: d.csv:2: "music-therapy" would have depth 3, over the limit of 2
      subject-tree: d.csv:3: "drum-circles" would have depth 4, over the limit of 2

      """
    expect read_file("new/tree.csv") is none
  })
}

test "a loop's top isn't chosen to save a place, but placing the top does" with scenarios {
  with_tool(() => {
    write_file("web.csv", "id,broader\na,b\nb,a\nunder-a,a\nunder-b,b\n")
    write_file("books.csv", "id,subjects\nb1,under-a\n")
    write_decisions("place,under-b,b\n")
    expect run_command(command(decisions: "d.csv")).stderr
      == "subject-tree: d.csv:2: \"under-b\" would have depth 3, over the limit of 2\n"

    write_decisions("place,under-b,b\nplace,b,\n")
    expect run_command(command(decisions: "d.csv")).exit_code == 0
  })
}

test "freeze.csv has the strikes in the thesaurus's order, then the tree, unescaped"
    with scenarios {
  with_tool(() => {
    write_file("web.csv", "id,name,broader\ndrums,=D,music|-x|art\nmusic,M,art\nart,A,\n-x,X,\n")
    write_decisions("strike,music,art\nstrike,drums,art\nstrike,drums,music\nstrike,drums,art\n")
    expect run_command(command(decisions: "d.csv")).exit_code == 0
    expect read_file("new/freeze.csv") == """
      action,id,broader,name
      strike,drums,music,=D
      strike,drums,art,=D
      strike,music,art,M
      place,music,,M
      place,art,,A
      place,-x,,X
      place,drums,-x,=D

      """
  })
}

test "a frozen tree stays as it is when new books would move a subject" with scenarios {
  with_tool(() => {
    write_file("web.csv", "id,broader\nmusic,\nmedicine,\nmusic-therapy,music|medicine\n")
    first = "id,subjects,tag_limit\nb1,music-therapy|music,\n"
    write_file("books.csv", first)
    write_file("later.csv", "{first}b2,music-therapy|medicine,\nb3,music-therapy|medicine,\n")
    expect run_command(command(max_tags: 3, out: "out")).stdout == """
      Subjects: 3 in the tree, 0 folded
      Loops broken: 0
      Books: 1 in all, 0 with added tags, 0 with lost routes
      Tags added: 0
      Routes: 3 before, 3 after
        gained: 0
        kept by added tags: 0
        lost to the depth limit: 0
        lost to tag limits: 0

      """

    run = run_command(
      command(books: "later.csv", max_tags: 3, out: "again", decisions: "out/freeze.csv")
    )
    expect run.stdout == """
      Subjects: 3 in the tree, 0 folded
      Loops broken: 0
      Decisions: 0 struck, 3 placed
      Books: 3 in all, 2 with added tags, 0 with lost routes
      Tags added: 2
      Routes: 9 before, 9 after
        gained: 0
        kept by added tags: 2
        lost to the depth limit: 0
        lost to tag limits: 0
        lost to struck links: 0

      """
    expect read_file("again/tree.csv") == read_file("out/tree.csv")

    expect run_command(command(books: "later.csv", max_tags: 3, out: "unfrozen")).exit_code == 0
    expect read_file("unfrozen/tree.csv") != read_file("out/tree.csv")
  })
}
