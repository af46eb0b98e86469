// Runs the real main, and reads its reports and its summary.
import server/scenarios { read_file, run_command, write_file }
import ./commands { command, sample_books, with_tool, write_decisions }

const science = "science,lasers\nphysics,science\nbiology,science\noptics,physics\n"
  + "lasers,optics|technology\ntechnology,\n"

test "it reports what browsing keeps and loses" with scenarios {
  with_tool(() => {
    write_file("books.csv", "id,subjects,tag_limit\nb1,drums,1\nb2,drums,\nb3,music,\n")
    expect run_command(command()).stdout == """
      Subjects: 3 in the tree, 1 folded
      Loops broken: 0
      Books: 3 in all, 1 with added tags, 2 with lost routes
      Tags added: 1
      Routes: 9 before, 6 after
        gained: 0
        kept by added tags: 1
        lost to the depth limit: 2
        lost to tag limits: 1

      """
    expect read_file("new/browsing.csv") == """
      id,name,before,after,gained,lost,lost_to,kept_by_added_tags,tagged_before,tagged_after
      drums,drums,2,0,0,2,depth limit,0,2,0
      mt,mt,2,2,0,0,,0,0,2
      music,music,3,3,0,0,,0,1,1
      medicine,medicine,2,1,0,1,tag limit,1,0,1

      """
    expect read_file("new/lost_routes.csv") == """
      book,subject,name,lost_to
      b1,drums,drums,depth limit
      b1,medicine,medicine,tag limit
      b2,drums,drums,depth limit

      """
  })
}

test "a name that looks like a formula is escaped in reports alone" with scenarios {
  with_tool(() => {
    write_file("web.csv", "id,name,broader\ndrums,=1+1,\nmusic,Music,\n")
    expect run_command(command()).exit_code == 0
    expect read_file("new/tree.csv") is some(tree) and tree.contains("drums,=1+1,")
    expect read_file("new/browsing.csv") is some(report) and report.contains("'=1+1")
  })
}

test "a broken loop is reported, and costs no book a route" with scenarios {
  with_tool(() => {
    write_file("web.csv", "id,broader\nmusic,drums\ndrums,music\n")
    expect run_command(command()).stdout.contains("Loops broken: 1\n")
    expect read_file("new/loops.csv") == """
      loop,id,name,broader,broader_name,link
      1,music,music,drums,drums,cut
      1,drums,drums,music,music,kept

      """
    expect read_file("new/books.csv") == sample_books.replace("music", "music|drums")
    expect read_file("new/lost_routes.csv") == "book,subject,name,lost_to\n"
  })
}

test "a route that needed a struck link is lost to it, even from a folded subject" with scenarios {
  with_tool(() => {
    write_file("web.csv", "id,broader\na,\nb,a|e\nc,b\nd,a|c\ne,d\n")
    write_file("books.csv", "id,subjects,tag_limit\nb1,d,\nb2,c,1\n")
    write_decisions("strike,d,c\n")
    expect run_command(command(decisions: "d.csv")).stdout
      .ends_with("depth limit: 2\n  lost to tag limits: 1\n  lost to struck links: 3\n")
    expect read_file("new/browsing.csv") == """
      id,name,before,after,gained,lost,lost_to,kept_by_added_tags,tagged_before,tagged_after
      a,a,2,2,0,0,,0,0,0
      b,b,2,1,0,1,struck link,0,0,1
      c,c,2,0,0,2,struck link|depth limit,0,1,0
      d,d,2,1,0,1,tag limit,0,1,1
      e,e,2,0,0,2,struck link|depth limit,0,0,0

      """
    expect read_file("new/lost_routes.csv") == """
      book,subject,name,lost_to
      b1,c,c,struck link
      b1,b,b,struck link
      b1,e,e,struck link
      b2,c,c,depth limit
      b2,e,e,depth limit
      b2,d,d,tag limit

      """
    expect read_file("new/loops.csv") == """
      loop,id,name,broader,broader_name,link
      1,b,b,e,e,cut
      1,c,c,b,b,kept
      1,d,d,c,c,struck
      1,e,e,d,d,kept

      """
  })
}

test "a struck loop is still counted, and its false routes are lost" with scenarios {
  with_tool(() => {
    write_file(
      "web.csv",
      "id,broader\nscience,lasers\nphysics,science\noptics,physics\n"
        + "lasers,optics\nbiology,science\n",
    )
    write_file("books.csv", "id,subjects,tag_limit\nb1,biology,\nb2,lasers,\nb3,physics,\n")
    write_decisions("strike,science,lasers\n")
    expect run_command(command(max_depth: 3, decisions: "d.csv")).stdout == """
      Subjects: 4 in the tree, 1 folded
      Loops broken: 1
      Decisions: 1 struck, 0 placed
      Books: 3 in all, 0 with added tags, 3 with lost routes
      Tags added: 0
      Routes: 13 before, 7 after
        gained: 0
        kept by added tags: 0
        lost to the depth limit: 1
        lost to tag limits: 0
        lost to struck links: 5

      """
  })
}

test "a link is marked struck even if its subject is placed under that parent" with scenarios {
  with_tool(() => {
    write_file("web.csv", "id,broader\ndrums,music|mt\nmt,music\nmusic,drums\n")
    write_decisions("strike,drums,music\nplace,drums,music\n")
    expect run_command(command(decisions: "d.csv")).exit_code == 0
    expect read_file("new/tree.csv") is some(tree) and tree.contains("drums,drums,music,2\n")
    expect read_file("new/loops.csv") is some(report) and report.contains("music,music,struck\n")
  })
}

test "a file with no decisions still adds its lines to the summary" with scenarios {
  with_tool(() => {
    write_decisions("")
    summary = run_command(command(decisions: "d.csv")).stdout
    expect summary.contains("Loops broken: 0\nDecisions: 0 struck, 0 placed\nBooks: ")
    expect summary.ends_with("\n  lost to struck links: 0\n")
  })
}

test "the summary names a loop that folds a discipline, until it's mended" with scenarios {
  mend = each("strike,science,lasers\n", "place,science,\n")
  with_tool(() => {
    write_file("web.csv", "id,broader\n{science}")
    write_file("books.csv", "id,subjects,tag_limit\nb1,biology,\nb2,physics,\nb3,lasers,\n")
    expect run_command(command(max_depth: 3, max_tags: 3, out: "first")).stdout == """
      Subjects: 3 in the tree, 3 folded
      Loops broken: 1
        check the loop at "science": 3 folded in or below it
      Books: 3 in all, 1 with added tags, 3 with lost routes
      Tags added: 1
      Routes: 16 before, 9 after
        gained: 0
        kept by added tags: 1
        lost to the depth limit: 7
        lost to tag limits: 0

      """
    write_decisions(mend)
    expect run_command(command(max_depth: 3, max_tags: 3, decisions: "d.csv")).stdout
      .starts_with("Subjects: 6 in the tree, 0 folded\nLoops broken: 1\nDecisions: ")
  })
}

test "loops to check are listed by what they fold, and then in the file's order" with scenarios {
  with_tool(() => {
    write_file(
      "web.csv",
      "id,broader\narts,\nmusic,arts\nmeter,rhythm\nrhythm,music|meter\ndrums,music|drums\n"
        + "bongos,drums\nlaw,courts\ncourts,law|arts\nappeals,courts\nwrits,appeals\n"
        + "dance,arts|ballet\nballet,dance\npointe,ballet\nharmony,music|chords\nchords,harmony\n"
        + science,
    )
    write_file("books.csv", "id,subjects,tag_limit\nb1,biology,\nb2,bongos,\nb3,pointe,\n")
    write_decisions("place,law,\nstrike,dance,ballet\nplace,harmony,music\n")
    expect run_command(command(max_depth: 3, max_tags: 3, decisions: "d.csv")).stdout == """
      Subjects: 13 in the tree, 8 folded
      Loops broken: 6
        check the loop at "science": 3 folded in or below it
        check the loop at "meter": 1 folded in or below it
        check the loop at "harmony": 1 folded in or below it
      Decisions: 1 struck, 2 placed
      Books: 3 in all, 0 with added tags, 3 with lost routes
      Tags added: 0
      Routes: 14 before, 9 after
        gained: 0
        kept by added tags: 0
        lost to the depth limit: 5
        lost to tag limits: 0
        lost to struck links: 0

      """
  })
}
