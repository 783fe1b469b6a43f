// Asks both commands about just one lock.
import json
import server/scenarios { CommandResult, main_host, read_file, run_command, write_file }
import ./report { Entry }
import ./reports { answer, failure }
import ./scene { changes_tried, names_in, no_such_pid, on_machine, start_process, write_locks }
import ./stalls { kill_after_move }

fn with_locks(steps: fn()) {
  on_machine(() => {
    write_file("rules", "*.pid file \{pid}\n*.d directory/pid \{pid}\n**/.git/index.lock file\n")
    write_locks(["a.pid", "run/b.pid", "run/db.pid", "run/x.d/pid", "run/notes.txt"], no_such_pid)
    start_process(1)
    write_file("locks/run/web.pid", "1\n")
    write_file("locks/src/.git/index.lock", "")
    steps()
  })
}

fn ask(command: Str, path: Str) -> CommandResult {
  run_command("{command} rules locks --only {path} --container-only")
}

fn nothing() -> CommandResult { answer(0, ["0 live, 0 dead, 0 uncertain"]) }

test "the exit code gives one lock's verdict, and its neighbours stay" with scenarios {
  with_locks(() => {
    expect ask("clear", "run/db.pid") == answer(0, [
      "dead  run/db.pid  its process has ended (process 4194304)",
      "    set aside in run/.set-aside/0001-db.pid",
      "0 live, 1 dead, 0 uncertain",
    ])

    expect ask("clear", "run/web.pid") == answer(3, [
      "live  run/web.pid  its process is running, and was when it was written (process 1)",
      "1 live, 0 dead, 0 uncertain",
    ])

    expect ask("check", "src/.git/index.lock") == answer(4, [
      "uncertain  src/.git/index.lock  it names no process, and no reboot rules its owner out",
      "0 live, 0 dead, 1 uncertain",
    ])

    expect ask("clear", "./run/x.d/") == answer(0, [
      "dead  run/x.d  its process has ended (process 4194304)",
      "    set aside in run/.set-aside/0002-x.d",
      "0 live, 1 dead, 0 uncertain",
    ])

    expect ask("clear -r", "*.pid") == nothing()
    expect ask("clear --json", "missing/db.pid") == CommandResult {}
    expect ask("clear", "run/notes.txt") == failure("no rule fits \"run/notes.txt\"")
    expect run_command("check rules locks -r --container-only") == answer(0, [
      "dead       a.pid                its process has ended (process 4194304)",
      "dead       run/b.pid            its process has ended (process 4194304)",
      "live       run/web.pid          its process is running, and was when it was written (process 1)",
      "uncertain  src/.git/index.lock  it names no process, and no reboot rules its owner out",
      "1 live, 2 dead, 1 uncertain",
    ])
  })
}

test "each lock gets the line that -r gives it, and only a dead one's clearing changes anything"
    with scenarios {
  with_locks(() => {
    write_file("locks/run/file.d", no_such_pid)
    scene.make_link("run/link.pid", "db.pid")
    scene.hold_open(1, scene.inode_of("locks/run/b.pid"))
    lines = run_command("check rules locks -r --json --container-only").stdout.lines()
    expect lines.size == 8
    command = each("check", "check -r", "clear", "clear -r")
    before = changes_tried()
    for line in lines {
      entry = json.decode<Entry>(line)
      if entry.verdict == :dead and command.starts_with("clear") { continue }
      exit_code: u8 = match entry.verdict {
        :dead => 0
        :live => 3
        :uncertain => 4
      }

      expect ask("{command} --json", entry.name) == answer(exit_code, [line])
    }

    expect changes_tried() == before
  })
}

test "where there's nothing, nothing is made" with scenarios {
  with_locks(() => {
    before = changes_tried()
    path = each("z.pid", "run/z.d/", "missing/deep/z.pid", "a.pid/z.pid", "run/x.d/z.pid")
    expect ask(each("check", "clear"), path) == nothing()
    expect changes_tried() == before
  })
}

test "a path that's refused exits with 2, and not even interrupted work is done" with scenarios {
  with_locks(() => {
    kill_after_move("clear rules locks --only run/b.pid", "locks/run", "b.pid")
    for path in ["run/dir.pid/x", "run/x.d/in.pid", "run/.set-aside/in.pid", "../other/a.pid"] {
      write_file(if path.starts_with("..") { path[3..] } else { "locks/{path}" }, no_such_pid)
    }

    scene.make_link("link", "run")
    inside = "since it's in a directory lock or an archive"
    odd = "since it has an empty, . or .. part"
    before = changes_tried()
    for (path, message) in [
      ("run/missing.txt", "no rule fits \"run/missing.txt\""),
      ("run/dir.pid/", "no rule fits \"run/dir.pid\", since it's a folder"),
      ("run/x.d/in.pid", "no rule fits \"run/x.d/in.pid\", " + inside),
      ("run/.set-aside/in.pid", "no rule fits \"run/.set-aside/in.pid\", " + inside),
      ("../other/a.pid", "no rule fits \"../other/a.pid\", " + odd),
      ("/a.pid", "no rule fits \"/a.pid\", " + odd),
      ("./", "no rule fits \"\", " + odd),
      ("link/web.pid", "locks/link: it's a symbolic link, which isn't followed"),
    ] {
      for command in ["check", "clear"] { expect ask(command, path) == failure(message) }
    }

    expect changes_tried() == before
  })
}

test "the option takes one path, which can't be empty" with scenarios {
  with_locks(() => {
    result = run_command("clear rules locks {each("--only=", "--only run/web.pid --only a.pid")}")
    expect result.exit_code == 2 and result.stdout == ""
    expect read_file("locks/a.pid") == no_such_pid
  })
}

test "other folders and locks can't make it fail" with scenarios {
  with_locks(() => {
    write_file("locks/.set-aside/pending/lock", no_such_pid)
    write_file("locks/run/mounted/a.pid", no_such_pid)
    main_host().edit_disk(disk => {
      disk.denied = ["locks/src", "locks/run/b.pid"]
      disk.mount("locks/run/mounted")
    })

    result = ask(each("check", "clear"), "run/db.pid")
    expect result.exit_code == 0 and result.stderr == ""
  })
}

test "a failure comes before the verdict" with scenarios {
  with_locks(() => {
    main_host().edit_disk(disk => disk.denied = [each("locks/run", "locks/run/web.pid")])
    expect ask(each("check", "clear"), "run/web.pid").exit_code == 1
    expect run_command("clear rules nowhere --only a.pid")
      == failure("nowhere: no such file or folder")
  })
}

test "a dead lock that can't be set aside is a failure" with scenarios {
  with_locks(() => {
    write_file("locks/run/.set-aside", "")
    result = ask("clear", "run/db.pid")
    expect result.exit_code == 1 and result.stdout.contains("error: it couldn't be set aside")
    expect ask("clear", "run/web.pid").exit_code == 3
  })
}

// The exit code, and each line's name and reason.
fn outline(path: Str) -> (Int, List<Text>) {
  result = ask("clear --json", path)
  entries = result.stdout.lines().map(line => json.decode<Entry>(line))
  (result.exit_code, entries.map(entry => "{entry.name} {entry.reason}"))
}

test "a neighbour's interrupted case gets its line, but not a say in the answer" with scenarios {
  with_locks(() => {
    kill_after_move("clear rules locks --only run/b.pid", "locks/run", "b.pid")
    is_fresh = each(true, false)
    if is_fresh { write_file("locks/run/.set-aside/pending/lock", "1\n") }
    line = if is_fresh { "run/b.pid changed" } else { "run/b.pid process_gone" }
    match each("dead", "live", "missing") {
      "dead" => expect outline("run/db.pid") == (0, [line, "run/db.pid process_gone"])
      "live" => expect outline("run/web.pid") == (3, [line, "run/web.pid owner_running"])
      else => expect outline("run/z.pid") == (0, [line])
    }

    expect not names_in("locks/run/.set-aside").has("pending")
    expect names_in("locks/run").has("b.pid") == is_fresh
  })
}

test "after its own interrupted case, what's then at the path gives the answer" with scenarios {
  with_locks(() => {
    kill_after_move("clear rules locks --only run/db.pid", "locks/run", "db.pid")
    (is_moved_fresh, is_taken) = (each(true, false), each(true, false))
    if is_moved_fresh { write_file("locks/run/.set-aside/pending/lock", "1\n") }
    if is_taken { write_file("locks/run/db.pid", "1\n") }
    (gone, changed, live) =
      ("run/db.pid process_gone", "run/db.pid changed", "run/db.pid owner_running")
    expect outline("run/db.pid") == match (is_moved_fresh, is_taken) {
      (false, false) => (0, [gone])
      (false, true) => (3, [gone, live])
      (true, false) => (3, [changed, live])
      (true, true) => (1, [changed, live])
    }
  })
}

test "a start script is told whose archive is in its way" with scenarios {
  with_locks(() => {
    scene.make_foreign_archive("run/", user: 1234, is_private: true)
    result = ask("clear", "run/db.pid")
    expect result.exit_code == 1 and result.stderr.contains("belongs to user 1234")
  })
}
