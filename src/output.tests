// Runs the real main, to test which --out folders it takes and how it saves into them.
import server/scenarios {
  CommandResult, check_all_or_nothing, check_concurrent, main_host, read_file, run_command,
  write_file,
}
import ./commands { command, with_tool, write_decisions }

// The ways that a run can be refused for something other than --out.
table Fault    | decisions: Str? | separator: Str? | exit_code: Int | needs_the_move: Bool {
  bad_option   | none            | ""              | 2              | false
  missing_file | "gone.csv"      | none            | 2              | false
  circle       | "circle.csv"    | none            | 1              | false
  deep_place   | "deep.csv"      | none            | 1              | true
  split_id     | none            | ";"             | 2              | true
}

fn write_faults_and_folders() {
  write_file("web.csv", "id,broader\na;z,\nb,a;z|c\nc,b\n")
  write_file("books.csv", "id,subjects\nb1,a;z\n")
  write_file("circle.csv", "action,id,broader\nplace,b,c\nplace,c,b\n")
  write_file("deep.csv", "action,id,broader\nplace,c,b\n")
  write_file("full/books.csv", "precious")
  write_file("hidden/.keep", "")
  write_file("file", "")
  main_host().run_function(() => {
    io.make_folders("empty")
    io.make_folders("nested/empty")
    file_details.make_symlink("empty", "link")
    file_details.make_symlink("gone", "dangling")
  })
}

// This counts even a change that's undone later.
fn disk_changes() -> Int { main_host().edit_disk(disk => disk.changes_tried) }

test "a usable --out is accepted, and isn't touched by a run that's refused" with scenarios {
  out = each("new", "new/", "empty", "empty/", "full/new", "link/new", "nested/../new")
  with_tool(() => {
    write_faults_and_folders()
    before = disk_changes()
    for fault in Fault.all {
      run = run_command(command(out: out, decisions: fault.decisions, separator: fault.separator))
      expect run.exit_code == fault.exit_code
    }

    expect disk_changes() == before
    expect run_command(command(out: out)).exit_code == 0 and disk_changes() > before
  })
}

test "an unusable --out is refused after the inputs and before the move, with nothing touched"
    with scenarios {
  (out, reason) = each(
    ("full", "it already exists"),
    ("full/", "it already exists"),
    ("hidden", "it already exists"),
    ("nested", "it already exists"),
    ("file", "it already exists"),
    ("link", "it already exists"),
    ("link/", "it already exists"),
    ("dangling", "it already exists"),
    ("gone/new", "no such file or folder"),
    ("gone/new/", "no such file or folder"),
    ("dangling/new", "no such file or folder"),
    ("file/new", "it isn't a folder"),
  )
  with_tool(() => {
    write_faults_and_folders()
    before = disk_changes()
    refusal = CommandResult {
      exit_code: 3,
      stderr: "subject-tree: can't save the results in {out}: {reason}\n",
    }

    expect run_command(command(out: out)) == refusal
    for fault in Fault.all {
      run = run_command(command(out: out, decisions: fault.decisions, separator: fault.separator))
      expect if fault.needs_the_move { run == refusal } else { run.exit_code == fault.exit_code }
    }

    expect disk_changes() == before
  })
}

test "a folder that has files in it is left alone" with scenarios {
  with_tool(() => {
    write_file("new/books.csv", "precious")
    expect run_command(command()) == CommandResult {
      exit_code: 3,
      stderr: "subject-tree: can't save the results in new: it already exists\n",
    }

    expect read_file("new/books.csv") == "precious"
    expect read_file("new/tree.csv") is none
  })
}

test "a full folder is refused before a place is found to be too deep" with scenarios {
  with_tool(() => {
    write_file("web.csv", "id,broader\na,\nb,a\nc,b\n")
    write_file("books.csv", "id,subjects\nb1,c\n")
    write_file("new/keep.txt", "an earlier run\n")
    write_decisions("place,c,b\n")
    expect run_command(command(max_tags: 3, decisions: "d.csv")) == CommandResult {
      exit_code: 3,
      stderr: "subject-tree: can't save the results in new: it already exists\n",
    }

    expect read_file("new/keep.txt") == "an earlier run\n"
  })
}

test "a save that runs out of space leaves nothing behind" with scenarios {
  out = each("new", "empty")
  with_tool(() => {
    write_faults_and_folders()
    before = main_host().run_function(() => io.list_names("."))
    main_host().edit_disk(disk => { disk.free_bytes = 100 })
    expect run_command(command(out: out)).exit_code == 3
    expect main_host().run_function(() => io.list_names(".")) == before
    expect main_host().run_function(() => io.list_names("empty")).is_empty()
  })
}

test "whatever fails, the results are all there or none are" with scenarios {
  with_tool(() => check_all_or_nothing(command()))
}

test "two runs into one folder never mix their results" with scenarios {
  with_tool(() => check_concurrent(command(), command(max_depth: 1), busy: ["busy"]))
}
