// Reads each kind of lock by its rule, from the rules' file to the report.
import server/scenarios { CommandResult, run_command, write_file }
import ./reports { expect_report, verdicts }
import ./scene { make_link, no_such_pid, on_machine, reboot, start_process, write_locks }

test "a file names its owner only if all of it fits its template" with scenarios {
  on_machine(() => {
    start_process(1)
    write_file(
      "rules",
      """
        # name kind contents

        postmaster.pid file \{pid} \{*}
        *.pid file \{pid}
        *.json file \{"pid": \{pid}, \{*}}
        """,
    )
    write_file("locks/app.json", `{"pid": 1, "port": 80}` + "\n")
    write_file("locks/over.pid", "4194305\n")
    write_file("locks/padded.pid", "   4194304\n")
    write_file("locks/postmaster.pid", "4194304\n/var/lib/db\n1578386225\n5432\n")
    write_file("locks/two.pid", "4194304\n5432\n")
    write_file("locks/zero.pid", "0\n")
    expect_report("clear", [
      "live       app.json        its process is running, and was when it was written (process 1)",
      "uncertain  over.pid        it isn't what its rule describes",
      "dead       padded.pid      its process has ended (process 4194304)",
      "    set aside in .set-aside/0001-padded.pid",
      "dead       postmaster.pid  its process has ended (process 4194304)",
      "    set aside in .set-aside/0002-postmaster.pid",
      "uncertain  two.pid         it isn't what its rule describes",
      "uncertain  zero.pid        it isn't what its rule describes",
      "1 live, 2 dead, 3 uncertain",
    ])
  })
}

test "a lock is read by the rule for its name and its kind" with scenarios {
  on_machine(() => {
    start_process(1)
    write_file(
      "rules",
      """
        *.mutex directory
        *.d directory/pid \{pid}
        *.lnk link \{pid}
        *.both file \{pid}
        *.both directory/owner \{pid}
        """,
    )
    write_locks(["a.mutex/pid", "b.d/other", "c.lnk", "d.d", "e.both/owner"], no_such_pid)
    write_file("locks/f.both", "1\n")
    expect_report("clear", [
      "uncertain  a.mutex  it names no process, and no reboot rules its owner out",
      "uncertain  b.d      it's empty, and may still be getting written",
      "uncertain  c.lnk    it isn't what its rule describes",
      "uncertain  d.d      it isn't what its rule describes",
      "dead       e.both   its process has ended (process 4194304)",
      "    set aside in .set-aside/0001-e.both",
      "live       f.both   its process is running, and was when it was written (process 1)",
      "1 live, 1 dead, 4 uncertain",
    ])
  })
}

test "a lock of the wrong kind is uncertain, even after a reboot" with scenarios {
  on_machine(() => {
    make_link("a.pid", "7")
    write_file("locks/b.mutex", "")
    reboot()
    expect verdicts() == ["uncertain a.pid", "uncertain b.mutex"]
  })
}

test "a time with a zone fits between colons" with scenarios {
  on_machine(() => {
    start_process(1)
    write_file("rules", "*.a file \{pid}:\{time}:\{*}\n*.b file \{time}:\{pid}:\{*}\n")
    write_file("locks/gone.a", "4194304:2020-01-07T08:37:05Z:backup\n")
    write_file("locks/gone.b", "2020-01-07T08:37:05Z:4194304:backup\n")
    write_file("locks/here.a", "1:2020-01-07T08:37:05.25Z:nightly:2\n")
    write_file("locks/here.b", "2020-01-07T08:37:05Z:1:backup\n")
    expect_report("check", [
      "dead  gone.a  its process has ended (process 4194304)",
      "dead  gone.b  its process has ended (process 4194304)",
      "live  here.a  its process is running, and was when it was written (process 1)",
      "live  here.b  its process is running, and was when it was written (process 1)",
      "2 live, 2 dead, 0 uncertain",
    ])

    expect_report("clear --only gone.a", [
      "dead  gone.a  its process has ended (process 4194304)",
      "    set aside in .set-aside/0001-gone.a",
      "0 live, 1 dead, 0 uncertain",
    ])

    expect run_command("clear rules locks --only here.b --container-only") == CommandResult {
      exit_code: 3,
      stdout: """
        live  here.b  its process is running, and was when it was written (process 1)
        1 live, 0 dead, 0 uncertain

        """,
    }
  })
}

test "a time with a zone fits between dashes" with scenarios {
  on_machine(() => {
    write_file(
      "rules",
      """
        *.a file \{host}-\{pid}-\{time}
        *.b file \{pid}-\{host}-\{time}
        *.c file \{host}-\{time}-\{pid}
        """,
    )
    write_file("locks/s.a", "db-2.example-812-1578386225\n")
    write_file("locks/z.a", "db-2.example-812-2020-01-07T08:37:05Z\n")
    write_file("locks/z.b", "812-db-2.example-2020-01-07T08:37:05-05:00\n")
    write_file("locks/z.c", "db-2.example-2020-01-07T08:37:05+01:00-812\n")
    expect_report("clear", [
      "uncertain  s.a  it comes from another host (process 812, host db-2.example)",
      "uncertain  z.a  it comes from another host (process 812, host db-2.example)",
      "uncertain  z.b  it comes from another host (process 812, host db-2.example)",
      "uncertain  z.c  it comes from another host (process 812, host db-2.example)",
      "0 live, 0 dead, 4 uncertain",
    ])
  })
}

test "a directory lock in a tree may give a time with a zone" with scenarios {
  on_machine(() => {
    start_process(1)
    write_file("rules", "*.d directory/owner \{pid}:\{time}:\{*}\n")
    write_file("locks/run/a.d/owner", "4194304:2020-01-07T08:37:05Z:db\n")
    write_file("locks/run/a.d/cache/page", "")
    write_file("locks/run/b.d/owner", "1:2020-01-07T08:37:05Z:web\n")
    write_file("locks/run/b.d/cache", "")
    expect_report("clear -r", [
      "dead  run/a.d  its process has ended (process 4194304)",
      "    set aside in run/.set-aside/0001-a.d",
      "live  run/b.d  its process is running, and was when it was written (process 1)",
      "1 live, 1 dead, 0 uncertain",
    ])
  })
}

test "a lock with no real time, or with two, is uncertain" with scenarios {
  on_machine(() => {
    write_file("rules", "*.a file \{pid}:\{time}:\{*}\n*.b file \{*}:\{pid}:\{time}:\{*}\n")
    write_file("locks/month.a", "4194304:2020-13-07T08:37:05Z:x\n")
    write_file("locks/naive.a", "4194304:2020-01-07T08:37:05:x\n")
    write_file("locks/twice.a", "4194304:2020-01-07T08:37:05+01:00:x\n")
    write_file("locks/twice.b", "x:4194304:1578386225:1:1578386226:x\n")
    expect_report("clear", [
      "uncertain  month.a  it isn't what its rule describes",
      "uncertain  naive.a  it isn't what its rule describes",
      "uncertain  twice.a  it isn't what its rule describes",
      "uncertain  twice.b  it isn't what its rule describes",
      "0 live, 0 dead, 4 uncertain",
    ])
  })
}
