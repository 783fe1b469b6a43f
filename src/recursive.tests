// Runs both commands on whole trees.
import file_details
import io
import system
import server/scenarios { main_host, read_file, run_command, write_file }
import ./report { Entry }
import ./reports { answer, expect_report, failure, findings }
import ./scene { inode_of, names_in, no_such_pid, on_machine, stale, with_stale_locks, write_locks }
import ./stalls { kill_after_move }

fn with_scattered_locks(steps: fn()) {
  on_machine(() => {
    write_locks(["a.pid", "a/x.pid", "a/b.pid", "a-b/y.pid", "a/notes.txt"], no_such_pid)
    write_file("rules", "*.pid file \{pid}\n*.own file \{host}:\{pid}\nlock file \{pid}\n")
    write_file("locks/.cache/z.pid", "")
    write_file("locks/a/deep/er/n.own", "far-away.example:4194304\n")
    steps()
  })
}

test "a tree's locks are one table, in the order of their paths" with scenarios {
  with_scattered_locks(() => expect_report("check --recursive", [
    "uncertain  .cache/z.pid     it's empty, and may still be getting written",
    "dead       a-b/y.pid        its process has ended (process 4194304)",
    "dead       a.pid            its process has ended (process 4194304)",
    "dead       a/b.pid          its process has ended (process 4194304)",
    "uncertain  a/deep/er/n.own  it comes from another host (process 4194304, host far-away.example)",
    "dead       a/x.pid          its process has ended (process 4194304)",
    "0 live, 4 dead, 2 uncertain",
  ]))
}

test "a name that isn't UTF-8 is ordered by its own bytes" with scenarios {
  odd = system.decode_file_name([0x80])
  with_stale_locks(["é/a.pid", "{odd}/a.pid", "z/a.pid"], () => {
    expect findings("check -r rules locks").map(entry => entry.name)
      == ["z/a.pid", "{odd}/a.pid", "é/a.pid"]
  })
}

test "patterns for paths apply only in a tree" with scenarios {
  on_machine(() => {
    write_locks(["db/a.pid", "db/sub/b.pid", "x/db/c.pid", "web/d.pid"], no_such_pid)
    write_file(
      "rules",
      "**/.git/index.lock file\ndb/*.pid file\n*.pid file \{pid}\nweb/*.pid file\n",
    )
    for place in [".git", "src/.old/r/.git", "src"] { write_file("locks/{place}/index.lock", "") }
    expect_report("check -r", [
      "uncertain  .git/index.lock             it names no process, and no reboot rules its owner out",
      "uncertain  db/a.pid                    it names no process, and no reboot rules its owner out",
      "dead       db/sub/b.pid                its process has ended (process 4194304)",
      "uncertain  src/.old/r/.git/index.lock  it names no process, and no reboot rules its owner out",
      "dead       web/d.pid                   its process has ended (process 4194304)",
      "dead       x/db/c.pid                  its process has ended (process 4194304)",
      "0 live, 3 dead, 3 uncertain",
    ])

    expect run_command("check rules locks")
      == failure("rules:1: a pattern is for a name, and has no slash")
  })
}

test "a lock in a tree has the same evidence as in a run on its own folder" with scenarios {
  with_stale_locks(["x/a.pid", "x/b.d/pid", "x/c.pid", "x/d.pid", "x/e.d"], () => {
    write_file("locks/x/f.pid", "7\n")
    scene.make_link("x/g.link", "server:8")
    scene.hold_open(7, inode_of("locks/x/b.d/pid"))
    if each(true, false) {
      scene.hold_kernel_lock(inode_of("locks/x/c.pid"))
    } else {
      scene.hold_write_lease(inode_of("locks/x/d.pid"))
    }

    alone = findings("check rules locks/x")
    expect alone.size == 7 and alone.count(entry => entry.verdict == :dead) == 3
    expect findings("check -r rules locks")
      == alone.map(entry => Entry { ..entry, name: "x/{entry.name}" })
  })
}

test "a folder that isn't searched is named, and is an error unless it's mounted" with scenarios {
  with_stale_locks(["x\n/a.pid", "y/a.pid"], () => {
    (exit_code, cause) =
      each((0, "not searched, since something is mounted on it"), (1, "access is denied"))
    main_host().edit_disk(disk => {
      if exit_code == 0 { disk.mount("locks/x\n") } else { disk.denied = ["locks/x\n"] }
    })

    result = run_command("{each("check", "clear")} -r rules locks")
    expect result.exit_code == exit_code
    expect result.stdout.starts_with("dead  y/a.pid")
    [line] = result.stderr.lines() else panic("expected one line")
    expect line.starts_with("lockjudge: locks/x") and line.ends_with(": {cause}")
  })
}

test "a lock in a tree that can't be read isn't taken to have vanished" with scenarios {
  with_stale_locks(["x/a.pid", "x/b.d/pid", "x/b.d/sub/x"], () => {
    denied = "locks/x/{each("a.pid", "b.d", "b.d/pid", "b.d/sub")}"
    main_host().edit_disk(disk => disk.denied = [denied])
    result = run_command("{each("check", "clear")} -r rules locks")
    expect result.exit_code == 1
    expect result.stdout.contains("error: {denied}: access is denied")
    expect result.stdout.ends_with("0 live, 1 dead, 1 uncertain\n")
  })
}

test "a tree whose top can't be listed exits with 2" with scenarios {
  on_machine(() => {
    expect run_command("{each("check", "clear")} -r rules nowhere")
      == failure("nowhere: no such file or folder")
  })
}

test "each dead lock goes to its own folder's archive, and no other is made" with scenarios {
  with_scattered_locks(() => {
    expect_report("clear -r", [
      "uncertain  .cache/z.pid     it's empty, and may still be getting written",
      "dead       a-b/y.pid        its process has ended (process 4194304)",
      "    set aside in a-b/.set-aside/0001-y.pid",
      "dead       a.pid            its process has ended (process 4194304)",
      "    set aside in .set-aside/0001-a.pid",
      "dead       a/b.pid          its process has ended (process 4194304)",
      "    set aside in a/.set-aside/0001-b.pid",
      "uncertain  a/deep/er/n.own  it comes from another host (process 4194304, host far-away.example)",
      "dead       a/x.pid          its process has ended (process 4194304)",
      "    set aside in a/.set-aside/0002-x.pid",
      "0 live, 4 dead, 2 uncertain",
    ])

    expect_report("clear -r", [
      "uncertain  .cache/z.pid     it's empty, and may still be getting written",
      "uncertain  a/deep/er/n.own  it comes from another host (process 4194304, host far-away.example)",
      "0 live, 0 dead, 2 uncertain",
    ])

    expect run_command("check rules locks/.cache/.set-aside")
      == failure("locks/.cache/.set-aside: no such file or folder")
  })
}

test "a directory lock is one lock, and a folder with a link's name is none" with scenarios {
  on_machine(() => {
    write_locks(
      ["run/a.d/pid", "run/a.d/in.pid", "run/b.d/sub/in.pid", "run/lock/c.pid"],
      no_such_pid,
    )
    write_file("rules", "*.pid file \{pid}\n*.d directory/pid \{pid}\nlock link \{host}:+\{pid}\n")
    write_file("locks/run/b.d/pid", "")
    expect_report("clear -r", [
      "dead       run/a.d         its process has ended (process 4194304)",
      "    set aside in run/.set-aside/0001-a.d",
      "uncertain  run/b.d         it's empty, and may still be getting written",
      "dead       run/lock/c.pid  its process has ended (process 4194304)",
      "    set aside in run/lock/.set-aside/0001-c.pid",
      "0 live, 2 dead, 1 uncertain",
    ])

    expect names_in("locks") == ["notes.txt", "run"]
  })
}

test "a pattern can't lead out of the tree" with scenarios {
  with_stale_locks(["a.pid"], () => {
    write_file("rules", "*.pid file \{pid}\n../other/*.pid file \{pid}\n")
    write_file("other/b.pid", stale)
    expect run_command("clear rules locks -r")
      == failure("rules:2: a pattern can't have an empty, . or .. part")
  })
}

test "any run finishes any other's work, whose lock is listed first" with scenarios {
  with_stale_locks(["x/a.pid"], () => {
    runs = [
      ("clear -r rules locks", "x/"),
      ("clear -r rules locks/x", ""),
      ("clear rules locks/x", ""),
    ]
    kill_after_move(runs[each(0..3)].0, "locks/x")
    (command, prefix) = runs[each(0..3)]
    count = each(1, 2)
    if count == 2 { write_file("locks/x/a.pid", stale) }
    expect findings(command).map(entry => "{entry.name} {entry.set_aside_in else ""}")
      == List.filled_by(count, at => "{prefix}a.pid {prefix}.set-aside/000{at + 1}-a.pid")
  })
}

test "a fresh lock that an interrupted run moved goes back to its own folder" with scenarios {
  with_stale_locks(["x/a.pid"], () => {
    kill_after_move("clear -r rules locks", "locks/x")
    write_file("locks/x/.set-aside/pending/lock", "7\n")
    command = each("clear -r rules locks", "clear rules locks/x")
    expect findings(command).map(entry => entry.reason) == ["changed", "owner_running"]
    expect read_file("locks/x/a.pid") == "7\n"
  })
}

test "an interrupted run's work that can't be undone is an error in a tree too" with scenarios {
  with_stale_locks(["x/a.pid"], () => {
    kill_after_move("clear -r rules locks", "locks/x")
    write_file("locks/x/.set-aside/pending/lock", "7\n")
    write_file("locks/x/a.pid", "")
    result = run_command("clear -r rules locks")
    expect result.exit_code == 1
    expect result.stdout.contains("a fresh lock was moved to x/.set-aside/0001-displaced-a.pid")
  })
}

type Flaw = link | file | foreign | shared | mounted

fn plant_archive(place: Str, flaw: Flaw) {
  path = "{place}.set-aside"
  match flaw {
    :link => scene.make_link(path, "y")
    :file => write_file("locks/{path}", "")
    :foreign | :shared | :mounted => main_host().run_function(() => {
      top = io.Folder.open_to_edit("locks")
      top.make_folders(path)
      if flaw == :foreign { file_details.set_metadata(top, path, user: 1000) }
      if flaw == :shared { file_details.set_metadata(top, path, mode: 0o777) }
    })
  }

  main_host().edit_disk(disk => {
    if flaw == :foreign { disk.denied = ["locks/{path}/pending"] }
    if flaw == :mounted { disk.mount("locks/{path}") }
  })
}

test "an archive that can't be used is an error only where it's needed" with scenarios {
  with_stale_locks(["x/y/a.pid"], () => {
    place = each("", "x/")
    plant_archive(place, each(Flaw.all))
    is_needed = each(true, false)
    write_file("locks/{place}a.pid", if is_needed { stale } else { "" })
    result = run_command("clear -r rules locks")
    expect result.exit_code == if is_needed { 1 } else { 0 }
    expect result.stderr.lines().size == result.exit_code
    expect result.stderr.starts_with("lockjudge: locks/{place}.set-aside: ") == is_needed
    expect result.stdout.contains("error: it couldn't be set aside: ") == is_needed
    expect read_file("locks/{place}a.pid") is not none
    expect read_file("locks/x/y/.set-aside/0001-a.pid/lock") == stale
  })
}

test "a file in an archive's place stops only the dead lock beside it" with scenarios {
  on_machine(() => {
    scene.start_process(1)
    write_locks(["x/.set-aside", "z/.set-aside"], "")
    write_locks(["x/a.pid", "y/a.pid", "z/c.d/in.pid"], no_such_pid)
    write_locks(["x/b.pid", "z/c.d/pid"], "1\n")
    result = run_command("clear rules locks -r --container-only")
    expect result.exit_code == 1 and result.stderr.contains("x/.set-aside")
    expect result.stdout == """
      dead  x/a.pid  its process has ended (process 4194304)
          error: it couldn't be set aside: locks/x/.set-aside: it isn't a folder
      live  x/b.pid  its process is running, and was when it was written (process 1)
      dead  y/a.pid  its process has ended (process 4194304)
          set aside in y/.set-aside/0001-a.pid
      live  z/c.d    its process is running, and was when it was written (process 1)
      2 live, 2 dead, 0 uncertain

      """

    before = scene.changes_tried()
    expect run_command("clear rules locks --only x/b.pid --container-only") == answer(3, [
      "live  x/b.pid  its process is running, and was when it was written (process 1)",
      "1 live, 0 dead, 0 uncertain",
    ])

    expect run_command("clear rules locks --only z/c.d/in.pid --container-only")
      == failure("no rule fits \"z/c.d/in.pid\", since it's in a directory lock or an archive")
    expect scene.changes_tried() == before
  })
}

test "damaged or missing evidence stops only its own folder" with scenarios {
  with_stale_locks(["x/a.pid"], () => {
    kill_after_move("clear -r rules locks", "locks/x")
    evidence = "locks/x/.set-aside/pending/evidence.json"
    cause = if each(true, false) {
      write_file(evidence, "\{")
      ": its evidence is damaged, so move it by hand"
    } else {
      scenarios.remove_file(evidence)
      "/evidence.json: no such file or folder"
    }

    write_file("locks/y/a.pid", stale)
    result = run_command("clear -r rules locks")
    expect result.exit_code == 1
    expect result.stderr == "lockjudge: locks/x/.set-aside/pending{cause}\n"
    expect read_file("locks/y/.set-aside/0001-a.pid/lock") == stale
  })
}
