// What the program prints, and how it fails.
import json
import server/scenarios { CommandResult, main_host, move_clock, run_command, wait, write_file }
import ./report { Entry }
import ./reports { failure, verdicts }
import ./scene { changes_tried, make_directory, make_link, on_machine, reboot, start_process }
import ./verdict { Verdict }

test "each kind of lock gets a verdict and a reason" with scenarios {
  on_machine(() => {
    write_file("locks/backup.lease", "server 1803891600\n")
    make_directory("cache.mutex")
    reboot()
    start_process(7)
    write_file("locks/cron.pid", "7\n")
    write_file("locks/db.d/pid", "8\n")
    make_link("editor.link", "laptop:9")
    write_file("locks/ftp.pid", "")
    write_file("locks/game.pid", "high score")
    write_file("locks/http.pid", "10\n")
    write_file("locks/import.lease", "server 2027-03-01T00:00:00Z\n")
    wait(10m)
    start_process(10)
    expect run_command("check rules locks") == CommandResult {
      stdout: """
        dead       backup.lease  it was last touched before this machine booted (host server)
        dead       cache.mutex   it was last touched before this machine booted
        live       cron.pid      its process is running, and was when it was written (process 7)
        dead       db.d          its process has ended (process 8)
        uncertain  editor.link   it comes from another host (process 9, host laptop)
        uncertain  ftp.pid       it's empty, and may still be getting written
        uncertain  game.pid      it isn't what its rule describes
        dead       http.pid      its process number now belongs to a process that started later (process 10)
        uncertain  import.lease  it names no process, and no reboot rules its owner out (host server)
        1 live, 4 dead, 4 uncertain

        """,
    }
  })
}

test "the evidence is shown on request" with scenarios {
  on_machine(() => {
    start_process(7)
    wait(500ms)
    write_file("locks/a.pid", "7\n")
    wait(10m)
    start_process(7)
    move_clock(1m)
    expect run_command("check rules locks --evidence").stdout == """
      dead  a.pid  its process number now belongs to a process that started later (process 7)
          its rule is: *.pid file \{pid}
          it was modified at 2027-03-01T09:00:00Z
          its inode last changed at 2027-03-01T09:00:00Z
          process 7 started at 2027-03-01T09:11:00Z
          this machine is server, and booted at 2027-03-01T09:01:00Z
          the disk is local
          times within 60s of each other count as a tie
          the clock has been set forward by 60s since the boot
      0 live, 1 dead, 0 uncertain

      """
  })
}

test "a name can't forge a line of the report" with scenarios {
  on_machine(() => {
    name = "a\nlive \u{1b}[2J.pid"
    write_file("locks/{name}", "")
    expect run_command("check rules locks").stdout.lines().size == 2

    output = run_command("check rules locks --json").stdout
    [line] = output.lines() else panic("expected one line")
    entry = json.decode<Entry>(line)
    expect (entry.name, entry.verdict, entry.reason) == (name, Verdict.uncertain, "empty")
  })
}

test "a lock that can't be read doesn't stop the others from being judged" with scenarios {
  on_machine(() => {
    write_file("locks/a.pid", "7\n")
    write_file("locks/b.pid", "7\n")
    main_host().edit_disk(disk => disk.denied = ["locks/a.pid"])
    expect run_command("check rules locks") == CommandResult {
      exit_code: 1,
      stdout: """
        dead       b.pid  its process has ended (process 7)
        uncertain  a.pid  it can't be read
            error: locks/a.pid: access is denied
        0 live, 1 dead, 1 uncertain

        """,
    }
  })
}

test "a run that can't start exits with 2" with scenarios {
  on_machine(() => {
    write_file("bad", "# mine\n*.pid pipe\n")
    write_file("blank", "# mine\n")
    expect run_command("check bad locks")
      == failure("bad:2: expected file, link or directory after the pattern")
    expect run_command("check blank locks") == failure("blank: there are no rules in it")
    expect run_command("check rules nowhere") == failure("nowhere: no such file or folder")
    expect run_command("check rules locks --margin 1s").exit_code == 2

    // Without /proc, every process would seem to be gone.
    scenarios.remove_file("/proc/self/status")
    expect run_command("check rules locks") == failure("/proc/self/status: no such file or folder")
  })
}

test "checking tries no change to the disk, whatever it finds" with scenarios {
  on_machine(() => {
    start_process(7)
    write_file("locks/a.pid", "7\n")
    write_file("locks/b.pid", "8\n")
    write_file("locks/c.d/sub/x", "")
    make_link("d.link", "server:8")
    changes = changes_tried()
    expect verdicts() == ["live a.pid", "dead b.pid", "uncertain c.d", "dead d.link"]
    expect changes_tried() == changes
  })
}
