// These tests run the real main on a simulated machine.
import server/scenarios {
  CommandResult, check_all_or_nothing, check_concurrent, read_file, run_command, write_file,
}

const web = "id,broader\ndrums,mt\nmt,music|medicine\nmusic,\nmedicine,\n"
const records = "title,subjects,id\n\"=Beat, \"\"heal\"\"\",drums,b1\nNotes,music,b2\n"
const command = "web.csv books.csv --max-depth 2 --max-tags 2 --out new"

fn with_tool(scene: fn()) {
  scenarios.run(main, autostart: false, files: [("web.csv", web), ("books.csv", records)], scene)
}

test "it writes the tree, and changes nothing in a record but its subjects" with scenarios {
  with_tool(() => {
    expect run_command(command).exit_code == 0
    expect read_file("new/tree.csv")
      == "id,name,parent,depth\nmusic,music,,1\nmt,mt,music,2\nmedicine,medicine,,1\n"
    expect read_file("new/books.csv") == records.replace("drums", "mt|medicine")
  })
}

test "it writes the cross-references" with scenarios {
  with_tool(() => {
    expect run_command(command).exit_code == 0
    expect read_file("new/cross_references.csv") == """
      from,from_name,kind,to,to_name
      drums,drums,see,mt,mt
      medicine,medicine,see also,mt,mt

      """
  })
}

test "invalid input is reported by file and line, and nothing is written" with scenarios {
  with_tool(() => {
    write_file("books.csv", "id,subjects\nb1,art\n,mt\n")
    expect run_command(command) == CommandResult {
      exit_code: 1,
      stderr: "subject-tree: books.csv:2: the thesaurus has no subject \"art\"\n"
        + "subject-tree: books.csv:3: the id is blank\n",
    }

    expect read_file("new/tree.csv") is none
  })
}

test "a missing file or a bad option exits with 2" with scenarios {
  with_tool(() => {
    expect run_command(command.replace("web.csv", "gone.csv"))
      == CommandResult { exit_code: 2, stderr: "subject-tree: gone.csv: no such file or folder\n" }
    expect run_command(command.replace("depth 2", "depth 0")).exit_code == 2
    expect run_command(command.replace("tags 2", "tags 0")).exit_code == 2
  })
}

test "a folder that has files in it is left alone" with scenarios {
  with_tool(() => {
    write_file("new/books.csv", "precious")
    expect run_command(command) == CommandResult {
      exit_code: 3,
      stderr: "subject-tree: can't save the results in new: it already exists\n",
    }

    expect read_file("new/books.csv") == "precious"
    expect read_file("new/tree.csv") is none
  })
}

test "whatever fails, the results are all there or none are" with scenarios {
  with_tool(() => check_all_or_nothing(command))
}

test "two runs into one folder never mix their results" with scenarios {
  with_tool(() => check_concurrent(command, command.replace("depth 2", "depth 1"), busy: ["busy"]))
}
