// Clears one folder, with nothing else at work in it.
import file_details
import server/scenarios { CommandResult, main_host, read_file, run_command, write_file }
import ./reports { expect_report, failure }
import ./scene {
  make_directory, make_link, names_in, no_such_pid, on_machine, reboot, start_process,
}

test "clearing sets the dead aside with their evidence, and leaves the rest" with scenarios {
  on_machine(() => {
    start_process(7)
    write_file("locks/a.pid", "7\n")
    write_file("locks/b.pid", "8\n")
    write_file("locks/c.d/pid", "8\n")
    make_link("d.link", "server:8")
    write_file("locks/e.pid", "")
    expect run_command("clear rules locks") == CommandResult {
      stdout: """
        live       a.pid   its process is running, and was when it was written (process 7)
        dead       b.pid   its process has ended (process 8)
            set aside in .set-aside/0001-b.pid
        dead       c.d     its process has ended (process 8)
            set aside in .set-aside/0002-c.d
        dead       d.link  its process has ended (process 8, host server)
            set aside in .set-aside/0003-d.link
        uncertain  e.pid   it's empty, and may still be getting written
        1 live, 3 dead, 1 uncertain

        """,
    }

    expect names_in("locks") == [".set-aside", "a.pid", "e.pid", "notes.txt"]
    expect read_file("locks/.set-aside/0001-b.pid/lock") == "8\n"
    expect read_file("locks/.set-aside/0002-c.d/lock/pid") == "8\n"
    expect names_in("locks/.set-aside/0003-d.link") == ["evidence.json", "lock"]
    evidence = read_file("locks/.set-aside/0001-b.pid/evidence.json") else ""
    expect evidence.contains("no process on this machine has the number 8")
  })
}

test "an empty lock and another host's stay beside one that's cleared" with scenarios {
  on_machine(() => {
    write_file("rules", "*.pid file \{pid}\n*.own file \{host}:\{pid}\n")
    write_file("locks/a.pid", "")
    write_file("locks/b.own", "far-away.example:4194304\n")
    write_file("locks/c.pid", no_such_pid)
    expect_report("clear", [
      "uncertain  a.pid  it's empty, and may still be getting written",
      "uncertain  b.own  it comes from another host (process 4194304, host far-away.example)",
      "dead       c.pid  its process has ended (process 4194304)",
      "    set aside in .set-aside/0001-c.pid",
      "0 live, 1 dead, 2 uncertain",
    ])
  })
}

test "locks that nothing holds are still dead after they've been checked" with scenarios {
  on_machine(() => {
    write_file("locks/a.pid", no_such_pid)
    write_file("locks/b.pid", no_such_pid)
    expect_report("check", [
      "dead  a.pid  its process has ended (process 4194304)",
      "dead  b.pid  its process has ended (process 4194304)",
      "0 live, 2 dead, 0 uncertain",
    ])

    expect_report("clear", [
      "dead  a.pid  its process has ended (process 4194304)",
      "    set aside in .set-aside/0001-a.pid",
      "dead  b.pid  its process has ended (process 4194304)",
      "    set aside in .set-aside/0002-b.pid",
      "0 live, 2 dead, 0 uncertain",
    ])
  })
}

test "a name can be set aside again, and the archive is never taken for a lock" with scenarios {
  on_machine(() => {
    write_file("all", "* file \{pid}\n* directory\n")
    for pid in 8..=9 {
      write_file("locks/a", "{pid}")
      reboot()
      expect run_command("clear all locks").exit_code == 0
    }

    expect names_in("locks/.set-aside") == ["0001-a", "0002-a", "turn"]
    expect read_file("locks/.set-aside/0001-a/lock") == "8"
  })
}

test "each way to clear says whose archive it refuses, and what to do" with scenarios {
  on_machine(() => {
    write_file("locks/x/a.pid", "8\n")
    (user, is_private) = (each(1, 1234), each(true, false))
    scene.make_foreign_archive("x/", user, is_private)
    (arguments, exit_code) = each(
      ("locks/x", 2),
      ("locks/x -r", 1),
      ("locks -r --json", 1),
      ("locks/x --only a.pid", 1),
      ("locks --only x/a.pid", 1),
    )

    result = run_command("clear rules {arguments}")
    expect result.exit_code == exit_code
    expect result.stderr
      == "lockjudge: locks/x/.set-aside: it belongs to user {user}, "
        + "so the folder must be cleared as that user, or the archive moved away while no cleaner runs\n"
    expect read_file("locks/x/a.pid") == "8\n"
  })
}

test "an archive that someone else could have written to is refused" with scenarios {
  on_machine(() => {
    write_file("locks/a.pid", "8\n")
    make_directory(".set-aside")
    main_host().run_function(() => file_details.chmod("locks/.set-aside", each(0o777, 0o770)))
    expect run_command("clear rules locks")
      == failure("locks/.set-aside: another user owns it or can write to it")
    expect read_file("locks/a.pid") == "8\n"
  })
}

test "nothing is cleared beside a pending case whose evidence is damaged" with scenarios {
  on_machine(() => {
    scene.write_locks(["a.pid", ".set-aside/pending/lock"], no_such_pid)
    write_file("locks/.set-aside/pending/evidence.json", "\{")
    expect run_command("clear rules locks --container-only")
      == failure("locks/.set-aside/pending: its evidence is damaged, so move it by hand")
    expect read_file("locks/a.pid") == no_such_pid
    expect read_file("locks/.set-aside/pending/lock") == no_such_pid
  })
}

test "nothing is cleared if a later rule or the margin is wrong" with scenarios {
  on_machine(() => {
    write_file("locks/a.pid", no_such_pid)
    write_file("bad", "*.pid file \{pid}\n# a mistake follows\n*.own file \{host}\{pid}\n")
    (arguments, complaint) = each(("bad locks", "bad:3:"), ("rules locks --margin 1s", "2s"))
    result = run_command("clear {arguments} --container-only")
    expect result.exit_code == 2 and result.stdout == "" and result.stderr.contains(complaint)
    expect names_in("locks") == ["a.pid", "notes.txt"]
  })
}
