import file_details
import json
import server/scenarios {
  CommandResult, main_host, move_clock, read_file, run_command, wait, write_file,
}
import ./report { Entry }
import ./reports { expect_report, failure, findings }
import ./scene {
  changes_tried, hold_kernel_lock, make_directory, make_link, names_in, no_such_pid, on_machine,
  reboot, start_process,
}
import ./verdict { Verdict }

// Each lock's verdict and name, as in "dead a.pid".
fn verdicts(options: Str = "") -> List<Text> {
  result = run_command("check rules locks {options}")
  expect result.exit_code == 0
  lines = result.stdout.lines()
  lines[..lines.size - 1].map(line => line.words().list()[..2].join(" "))
}

test "each kind of lock gets a verdict and a reason" with scenarios {
  on_machine(() => {
    write_file("locks/backup.lease", "server 1803891600\n")
    make_directory("cache.mutex")
    reboot()
    start_process(7)
    write_file("locks/cron.pid", "7\n")
    write_file("locks/db.d/pid", "8\n")
    make_link("editor.link", "laptop:9")
    write_file("locks/ftp.pid", "")
    write_file("locks/game.pid", "high score")
    write_file("locks/http.pid", "10\n")
    write_file("locks/import.lease", "server 2027-03-01T00:00:00Z\n")
    wait(10m)
    start_process(10)
    expect run_command("check rules locks") == CommandResult {
      stdout: """
        dead       backup.lease  it was last touched before this machine booted (host server)
        dead       cache.mutex   it was last touched before this machine booted
        live       cron.pid      its process is running, and was when it was written (process 7)
        dead       db.d          its process has ended (process 8)
        uncertain  editor.link   it comes from another host (process 9, host laptop)
        uncertain  ftp.pid       it's empty, and may still be getting written
        uncertain  game.pid      it isn't what its rule describes
        dead       http.pid      its process number now belongs to a process that started later (process 10)
        uncertain  import.lease  it names no process, and no reboot rules its owner out (host server)
        1 live, 4 dead, 4 uncertain

        """,
    }
  })
}

test "a year's wait condemns nothing" with scenarios {
  on_machine(() => {
    start_process(7)
    write_file("locks/a.pid", "7\n")
    write_file("locks/b.pid", "")
    write_file("locks/c.lease", "server 5\n")
    make_directory("d.d")
    if each(true, false) { wait(8760h) } else { move_clock(8760h) }
    expect verdicts().size == 4
    expect not verdicts().any(line => line.starts_with("dead"))
  })
}

test "a /proc that was mounted after the clock was set doesn't show a reboot" with scenarios {
  on_machine(() => {
    start_process(7)
    write_file("locks/a.pid", "7\n")
    move_clock(24h)
    scene.mount_private_proc()
    expect verdicts() == ["uncertain a.pid"]
  })
}

test "checking tries no change to the disk, whatever it finds" with scenarios {
  on_machine(() => {
    start_process(7)
    write_file("locks/a.pid", "7\n")
    write_file("locks/b.pid", "8\n")
    write_file("locks/c.d/sub/x", "")
    make_link("d.link", "server:8")
    changes = changes_tried()
    expect verdicts() == ["live a.pid", "dead b.pid", "uncertain c.d", "dead d.link"]
    expect changes_tried() == changes
  })
}

test "the margin decides how much later a reused number has to be" with scenarios {
  on_machine(() => {
    write_file("locks/a.pid", "7\n")
    wait(30s)
    start_process(7)
    expect verdicts() == ["uncertain a.pid"]
    expect verdicts("--margin 10s") == ["dead a.pid"]
  })
}

test "a lock stays if its owner is caught in an exec from another thread" with scenarios {
  on_machine(() => {
    write_file("locks/db.pid", "7\n")

    // This is the thread that was its first, which Linux has just discarded.
    write_file("/proc/7/stat", "7 (app) Z {"0 ".repeat(16)}0 0 0 0 0\n")
    expect run_command("clear rules locks --only db.pid").exit_code == 4
    expect read_file("locks/db.pid") == "7\n"
  })
}

test "a kernel lock keeps a lock alive after its writer has gone" with scenarios {
  on_machine(() => {
    write_file("locks/a.pid", "7\n")
    write_file("locks/b.d/pid", "7\n")
    hold_kernel_lock(scene.inode_of("locks/b.d/pid"))
    expect verdicts() == ["dead a.pid", "live b.d"]
  })
}

test "being open saves a lock from each way to be dead, and changes no other answer"
    with scenarios {
  on_machine(() => {
    write_file("locks/a.pid", "8\n")
    reboot()
    write_file("locks/b.pid", "8\n")
    write_file("locks/c.pid", "7\n")
    wait(10m)
    start_process(7)
    write_file("locks/d.pid", "7\n")
    write_file("locks/e.pid", "")
    write_file("locks/f.lease", "laptop 5\n")
    closed = findings("check rules locks")
    expect closed[..3].map(entry => entry.reason)
      == ["before_boot", "process_gone", "number_reused"]

    for name in names_in("locks") { scene.hold_open(7, scene.inode_of("locks/{name}")) }
    open = findings("check rules locks")
    expect open[..3].all(
      entry => entry.reason == "held_open" and entry.evidence.has("process 7 has it open")
    )
    expect open[3..] == closed[3..]
  })
}

test "each dead lock's evidence says if a process's open files were hidden" with scenarios {
  on_machine(() => {
    start_process(7)
    write_file("locks/a.pid", "8\n")
    write_file("locks/b.d/pid", "8\n")
    scene.hold_open(7, scene.inode_of("locks/a.pid"))
    main_host().edit_disk(disk => disk.denied = ["/proc/7/task/7/fdinfo"])
    doubt = "Linux won't show some processes' open files, so it was judged without them"
    expect findings("check rules locks")
        .count(entry => entry.verdict == :dead and entry.evidence.has(doubt))
      == 2
    expect run_command("clear rules locks").exit_code == 0
    expect read_file("locks/.set-aside/0002-b.d/evidence.json")?.contains(doubt) == true
  })
}

test "a directory stays if something deep in it is locked or recent" with scenarios {
  on_machine(() => {
    write_file("locks/a.mutex/sub/x", "1")
    write_file("locks/b.mutex/sub/x", "1")
    write_file("locks/c.mutex/sub/x", "1")
    reboot()
    hold_kernel_lock(scene.inode_of("locks/a.mutex/sub/x"))
    write_file("locks/b.mutex/sub/x", "2")
    expect verdicts() == ["live a.mutex", "uncertain b.mutex", "dead c.mutex"]
    expect run_command("clear rules locks").exit_code == 0
    expect names_in("locks") == [".set-aside", "a.mutex", "b.mutex", "notes.txt"]
    expect read_file("locks/.set-aside/0001-c.mutex/lock/sub/x") == "1"
  })
}

test "a held lock that's mounted from another disk isn't dead" with scenarios {
  on_machine(() => {
    write_file("locks/a.pid", "7\n")
    main_host().edit_disk(disk => disk.mount("locks/a.pid"))
    stat = main_host().run_function(() => io.stat("locks/a.pid")) else panic("it's there")
    file = "00:{stat.device.hex(2)}:{stat.inode}"
    write_file("/proc/locks", "1: FLOCK  ADVISORY  WRITE 5 {file} 0 EOF\n")
    result = run_command("check rules locks")
    expect result.stdout.starts_with("uncertain") and result.exit_code == 1
  })
}

test "on a network disk, only a lock that names this host can be dead" with scenarios {
  on_machine(() => {
    write_file("/proc/self/mountinfo", "1 0 0:1 / / rw - nfs4 files:/ rw\n")
    write_file("locks/a.pid", "7\n")
    make_link("b.link", "server:7")
    expect verdicts() == ["uncertain a.pid", "dead b.link"]
  })
}

test "in a container, a lock on any disk may belong to a process outside" with scenarios {
  on_machine(() => {
    kernel_thread = "2 (kthreadd) S 0 0 0 0 -1 2129984 0\n"
    impostor = "2 (kthreadd) S 1 2 2 0 -1 4194560 0\n"
    (process_2, root_and_mount_point, expected) = each(
      (impostor, "/srv/locks /locks", "uncertain a.pid"),
      (impostor, "/ /locks", "uncertain a.pid"),
      (impostor, "/containers/7 /", "uncertain a.pid"),
      (kernel_thread, "/srv/locks /locks", "dead a.pid"),
    )

    write_file("/proc/self/mountinfo", "1 0 0:1 {root_and_mount_point} rw - ext4 /dev/vda rw\n")
    write_file("/proc/2/stat", process_2)
    write_file("locks/a.pid", "7\n")
    expect verdicts() == [expected]
    expect verdicts("--container-only") == ["dead a.pid"]
  })
}

test "a container that's lent the whole of /run/lock leaves the host's locks" with scenarios {
  on_machine(() => {
    write_file("/proc/2/stat", "2 (sh) S 1 2 2 0 -1 4194560 0\n")
    write_file("/proc/self/mountinfo", "1 0 0:1 / /run/lock rw - tmpfs tmpfs rw\n")
    write_file("locks/a.pid", "7\n")
    expect run_command("clear rules locks").exit_code == 0
    expect read_file("locks/a.pid") == "7\n"
  })
}

test "a container that has a folder to itself can go by its own clock" with scenarios {
  on_machine(() => {
    make_directory("a.mutex")
    reboot()
    start_process(2)
    expect verdicts() == ["uncertain a.mutex"]
    expect verdicts("--container-only") == ["dead a.mutex"]
  })
}

test "where /proc hides processes, one in a container may have the number" with scenarios {
  on_machine(() => {
    write_file("locks/a.pid", "7\n")
    if each(true, false) {
      scenarios.remove_file("/proc/2/stat")
    } else {
      main_host().edit_disk(disk => disk.denied = ["/proc/2/stat"])
    }

    expect verdicts() == ["uncertain a.pid"]
    expect verdicts("--container-only") == ["dead a.pid"]
  })
}

test "a half-written number condemns nothing, even if its writer can't be seen" with scenarios {
  on_machine(() => {
    start_process(812)
    scene.write_foreign_file("a.pid", "81")
    expect verdicts() == ["uncertain a.pid"]
  })
}

test "no part of a held lock is dead, however much an unseen writer has written" with scenarios {
  on_machine(() => {
    (template, whole) = each(
      (`{pid}`, "  812\n"),
      (`{pid} {*}`, "812\n/var\n"),
      (`{*} {pid}`, "job 7 812\n"),
      (`{pid}@{host}`, "9@server2\n"),
      (`[{pid}]`, "[812]"),
    )

    write_file("rules", "a file {template}\na directory/pid {template}\n")
    start_process(812)
    path = each("a", "a/pid")
    for size in 0..=whole.size {
      scene.write_foreign_file(path, whole.bytes[..size])
      expect verdicts() is ["live a" | "uncertain a"]
    }
  })
}

test "a writer that can't be ruled out saves only a lock that may be unfinished" with scenarios {
  on_machine(() => {
    write_file("rules", "*.pid file \{pid}\n*.json file [\{pid}]\n")
    write_file("locks/empty.pid", "")
    write_file("locks/old.pid", "8")
    reboot()
    write_file("locks/line.pid", "8\n")
    write_file("locks/list.json", "[8]")
    write_file("locks/new.pid", "8")
    expect verdicts().all(line => line.starts_with("dead"))

    main_host().edit_disk(disk => disk.user = 1000)
    expect verdicts() == [
      "uncertain empty.pid",
      "dead line.pid",
      "dead list.json",
      "uncertain new.pid",
      "dead old.pid",
    ]
  })
}

test "a lock of the wrong kind is uncertain, even after a reboot" with scenarios {
  on_machine(() => {
    make_link("a.pid", "7")
    write_file("locks/b.mutex", "")
    reboot()
    expect verdicts() == ["uncertain a.pid", "uncertain b.mutex"]
  })
}

test "a lock that can't be read doesn't stop the others from being judged" with scenarios {
  on_machine(() => {
    write_file("locks/a.pid", "7\n")
    write_file("locks/b.pid", "7\n")
    main_host().edit_disk(disk => disk.denied = ["locks/a.pid"])
    expect run_command("check rules locks") == CommandResult {
      exit_code: 1,
      stdout: """
        dead       b.pid  its process has ended (process 7)
        uncertain  a.pid  it can't be read
            error: locks/a.pid: access is denied
        0 live, 1 dead, 1 uncertain

        """,
    }
  })
}

test "the evidence is shown on request" with scenarios {
  on_machine(() => {
    start_process(7)
    wait(500ms)
    write_file("locks/a.pid", "7\n")
    wait(10m)
    start_process(7)
    move_clock(1m)
    expect run_command("check rules locks --evidence").stdout == """
      dead  a.pid  its process number now belongs to a process that started later (process 7)
          its rule is: *.pid file \{pid}
          it was modified at 2027-03-01T09:00:00Z
          its inode last changed at 2027-03-01T09:00:00Z
          process 7 started at 2027-03-01T09:11:00Z
          this machine is server, and booted at 2027-03-01T09:01:00Z
          the disk is local
          times within 60s of each other count as a tie
          the clock has been set forward by 60s since the boot
      0 live, 1 dead, 0 uncertain

      """
  })
}

test "a name can't forge a line of the report" with scenarios {
  on_machine(() => {
    name = "a\nlive \u{1b}[2J.pid"
    write_file("locks/{name}", "")
    expect run_command("check rules locks").stdout.lines().size == 2

    output = run_command("check rules locks --json").stdout
    [line] = output.lines() else panic("expected one line")
    entry = json.decode<Entry>(line)
    expect (entry.name, entry.verdict, entry.reason) == (name, Verdict.uncertain, "empty")
  })
}

test "a run that can't start exits with 2" with scenarios {
  on_machine(() => {
    write_file("bad", "# mine\n*.pid pipe\n")
    write_file("blank", "# mine\n")
    expect run_command("check bad locks")
      == failure("bad:2: expected file, link or directory after the pattern")
    expect run_command("check blank locks") == failure("blank: there are no rules in it")
    expect run_command("check rules nowhere") == failure("nowhere: no such file or folder")
    expect run_command("check rules locks --margin 1s").exit_code == 2

    // Without /proc, every process would seem to be gone.
    scenarios.remove_file("/proc/self/status")
    expect run_command("check rules locks") == failure("/proc/self/status: no such file or folder")
  })
}

test "clearing sets the dead aside with their evidence, and leaves the rest" with scenarios {
  on_machine(() => {
    start_process(7)
    write_file("locks/a.pid", "7\n")
    write_file("locks/b.pid", "8\n")
    write_file("locks/c.d/pid", "8\n")
    make_link("d.link", "server:8")
    write_file("locks/e.pid", "")
    expect run_command("clear rules locks") == CommandResult {
      stdout: """
        live       a.pid   its process is running, and was when it was written (process 7)
        dead       b.pid   its process has ended (process 8)
            set aside in .set-aside/0001-b.pid
        dead       c.d     its process has ended (process 8)
            set aside in .set-aside/0002-c.d
        dead       d.link  its process has ended (process 8, host server)
            set aside in .set-aside/0003-d.link
        uncertain  e.pid   it's empty, and may still be getting written
        1 live, 3 dead, 1 uncertain

        """,
    }

    expect names_in("locks") == [".set-aside", "a.pid", "e.pid", "notes.txt"]
    expect read_file("locks/.set-aside/0001-b.pid/lock") == "8\n"
    expect read_file("locks/.set-aside/0002-c.d/lock/pid") == "8\n"
    expect names_in("locks/.set-aside/0003-d.link") == ["evidence.json", "lock"]
    evidence = read_file("locks/.set-aside/0001-b.pid/evidence.json") else ""
    expect evidence.contains("no process on this machine has the number 8")
  })
}

test "a name can be set aside again, and the archive is never taken for a lock" with scenarios {
  on_machine(() => {
    write_file("all", "* file \{pid}\n* directory\n")
    for pid in 8..=9 {
      write_file("locks/a", "{pid}")
      reboot()
      expect run_command("clear all locks").exit_code == 0
    }

    expect names_in("locks/.set-aside") == ["0001-a", "0002-a", "turn"]
    expect read_file("locks/.set-aside/0001-a/lock") == "8"
  })
}

test "each way to clear says whose archive it refuses, and what to do" with scenarios {
  on_machine(() => {
    write_file("locks/x/a.pid", "8\n")
    (user, is_private) = (each(1, 1234), each(true, false))
    scene.make_foreign_archive("x/", user, is_private)
    (arguments, exit_code) = each(
      ("locks/x", 2),
      ("locks/x -r", 1),
      ("locks -r --json", 1),
      ("locks/x --only a.pid", 1),
      ("locks --only x/a.pid", 1),
    )

    result = run_command("clear rules {arguments}")
    expect result.exit_code == exit_code
    expect result.stderr
      == "lockjudge: locks/x/.set-aside: it belongs to user {user}, "
        + "so the folder must be cleared as that user, or the archive moved away while no cleaner runs\n"
    expect read_file("locks/x/a.pid") == "8\n"
  })
}

test "an archive that someone else could have written to is refused" with scenarios {
  on_machine(() => {
    write_file("locks/a.pid", "8\n")
    make_directory(".set-aside")
    main_host().run_function(() => file_details.chmod("locks/.set-aside", each(0o777, 0o770)))
    expect run_command("clear rules locks")
      == failure("locks/.set-aside: another user owns it or can write to it")
    expect read_file("locks/a.pid") == "8\n"
  })
}

test "locks that nothing holds are still dead after they've been checked" with scenarios {
  on_machine(() => {
    write_file("locks/a.pid", no_such_pid)
    write_file("locks/b.pid", no_such_pid)
    expect_report("check", [
      "dead  a.pid  its process has ended (process 4194304)",
      "dead  b.pid  its process has ended (process 4194304)",
      "0 live, 2 dead, 0 uncertain",
    ])

    expect_report("clear", [
      "dead  a.pid  its process has ended (process 4194304)",
      "    set aside in .set-aside/0001-a.pid",
      "dead  b.pid  its process has ended (process 4194304)",
      "    set aside in .set-aside/0002-b.pid",
      "0 live, 2 dead, 0 uncertain",
    ])
  })
}

test "a file that's only named like a socket saves nothing" with scenarios {
  on_machine(() => {
    write_file("locks/a.d/pid", no_such_pid)
    write_file("locks/a.d/sock", "")
    write_file("locks/a.d/run/api.sock", "a plain file\n")
    expect_report("clear", [
      "dead  a.d  its process has ended (process 4194304)",
      "    set aside in .set-aside/0001-a.d",
      "0 live, 1 dead, 0 uncertain",
    ])
  })
}

test "a lock that's only named like a lease is read" with scenarios {
  on_machine(() => {
    write_file("rules", "*.lease file \{pid}\n")
    write_file("locks/a.lease", no_such_pid)
    expect_report("check", [
      "dead  a.lease  its process has ended (process 4194304)",
      "0 live, 1 dead, 0 uncertain",
    ])
  })
}

test "an empty lock and another host's stay beside one that's cleared" with scenarios {
  on_machine(() => {
    write_file("rules", "*.pid file \{pid}\n*.own file \{host}:\{pid}\n")
    write_file("locks/a.pid", "")
    write_file("locks/b.own", "far-away.example:4194304\n")
    write_file("locks/c.pid", no_such_pid)
    expect_report("clear", [
      "uncertain  a.pid  it's empty, and may still be getting written",
      "uncertain  b.own  it comes from another host (process 4194304, host far-away.example)",
      "dead       c.pid  its process has ended (process 4194304)",
      "    set aside in .set-aside/0001-c.pid",
      "0 live, 1 dead, 2 uncertain",
    ])
  })
}

test "a time with a zone fits between colons" with scenarios {
  on_machine(() => {
    start_process(1)
    write_file("rules", "*.a file \{pid}:\{time}:\{*}\n*.b file \{time}:\{pid}:\{*}\n")
    write_file("locks/gone.a", "4194304:2020-01-07T08:37:05Z:backup\n")
    write_file("locks/gone.b", "2020-01-07T08:37:05Z:4194304:backup\n")
    write_file("locks/here.a", "1:2020-01-07T08:37:05.25Z:nightly:2\n")
    write_file("locks/here.b", "2020-01-07T08:37:05Z:1:backup\n")
    expect_report("check", [
      "dead  gone.a  its process has ended (process 4194304)",
      "dead  gone.b  its process has ended (process 4194304)",
      "live  here.a  its process is running, and was when it was written (process 1)",
      "live  here.b  its process is running, and was when it was written (process 1)",
      "2 live, 2 dead, 0 uncertain",
    ])

    expect_report("clear --only gone.a", [
      "dead  gone.a  its process has ended (process 4194304)",
      "    set aside in .set-aside/0001-gone.a",
      "0 live, 1 dead, 0 uncertain",
    ])

    expect run_command("clear rules locks --only here.b --container-only") == CommandResult {
      exit_code: 3,
      stdout: """
        live  here.b  its process is running, and was when it was written (process 1)
        1 live, 0 dead, 0 uncertain

        """,
    }
  })
}

test "a time with a zone fits between dashes" with scenarios {
  on_machine(() => {
    write_file(
      "rules",
      """
        *.a file \{host}-\{pid}-\{time}
        *.b file \{pid}-\{host}-\{time}
        *.c file \{host}-\{time}-\{pid}
        """,
    )
    write_file("locks/s.a", "db-2.example-812-1578386225\n")
    write_file("locks/z.a", "db-2.example-812-2020-01-07T08:37:05Z\n")
    write_file("locks/z.b", "812-db-2.example-2020-01-07T08:37:05-05:00\n")
    write_file("locks/z.c", "db-2.example-2020-01-07T08:37:05+01:00-812\n")
    expect_report("clear", [
      "uncertain  s.a  it comes from another host (process 812, host db-2.example)",
      "uncertain  z.a  it comes from another host (process 812, host db-2.example)",
      "uncertain  z.b  it comes from another host (process 812, host db-2.example)",
      "uncertain  z.c  it comes from another host (process 812, host db-2.example)",
      "0 live, 0 dead, 4 uncertain",
    ])
  })
}

test "a lock with no real time, or with two, is uncertain" with scenarios {
  on_machine(() => {
    write_file("rules", "*.a file \{pid}:\{time}:\{*}\n*.b file \{*}:\{pid}:\{time}:\{*}\n")
    write_file("locks/month.a", "4194304:2020-13-07T08:37:05Z:x\n")
    write_file("locks/naive.a", "4194304:2020-01-07T08:37:05:x\n")
    write_file("locks/twice.a", "4194304:2020-01-07T08:37:05+01:00:x\n")
    write_file("locks/twice.b", "x:4194304:1578386225:1:1578386226:x\n")
    expect_report("clear", [
      "uncertain  month.a  it isn't what its rule describes",
      "uncertain  naive.a  it isn't what its rule describes",
      "uncertain  twice.a  it isn't what its rule describes",
      "uncertain  twice.b  it isn't what its rule describes",
      "0 live, 0 dead, 4 uncertain",
    ])
  })
}

test "a directory lock in a tree may give a time with a zone" with scenarios {
  on_machine(() => {
    start_process(1)
    write_file("rules", "*.d directory/owner \{pid}:\{time}:\{*}\n")
    write_file("locks/run/a.d/owner", "4194304:2020-01-07T08:37:05Z:db\n")
    write_file("locks/run/a.d/cache/page", "")
    write_file("locks/run/b.d/owner", "1:2020-01-07T08:37:05Z:web\n")
    write_file("locks/run/b.d/cache", "")
    expect_report("clear -r", [
      "dead  run/a.d  its process has ended (process 4194304)",
      "    set aside in run/.set-aside/0001-a.d",
      "live  run/b.d  its process is running, and was when it was written (process 1)",
      "1 live, 1 dead, 0 uncertain",
    ])
  })
}
