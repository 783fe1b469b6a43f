// Runs both commands on whole trees.
import json
import system
import server/scenarios { CommandResult, main_host, run_command, write_file }
import ./main
import ./report { Entry }
import ./scene { inode_of, start_process }

const stale = "4194304\n"

fn with_stale_locks(paths: [Str], steps: fn()) {
  scenarios.run(main.main, autostart: false, files: scene.files, () => {
    for path in paths { write_file("locks/{path}", stale) }
    steps()
  })
}

fn expect_report(command: Str, lines: [Str]) {
  expect run_command("{command} rules locks --container-only")
    == CommandResult { stdout: lines.join("\n") + "\n" }
}

fn findings(command: Str) -> List<Entry> {
  result = run_command("{command} --json")
  expect result.exit_code == 0
  result.stdout.lines().map(line => json.decode<Entry>(line))
}

fn with_scattered_locks(steps: fn()) {
  with_stale_locks(["a.pid", "a/x.pid", "a/b.pid", "a-b/y.pid", "a/notes.txt"], () => {
    write_file("rules", "*.pid file \{pid}\n*.own file \{host}:\{pid}\nlock file \{pid}\n")
    write_file("locks/.cache/z.pid", "")
    write_file("locks/a/deep/er/n.own", "far-away.example:4194304\n")
    steps()
  })
}

test "a tree's locks are one table, in the order of their paths" with scenarios {
  with_scattered_locks(() => expect_report("check --recursive", [
    "uncertain  .cache/z.pid     it's empty, and may still be getting written",
    "dead       a-b/y.pid        its process has ended (process 4194304)",
    "dead       a.pid            its process has ended (process 4194304)",
    "dead       a/b.pid          its process has ended (process 4194304)",
    "uncertain  a/deep/er/n.own  it comes from another host (process 4194304, host far-away.example)",
    "dead       a/x.pid          its process has ended (process 4194304)",
    "0 live, 4 dead, 2 uncertain",
  ]))
}

test "a name that isn't UTF-8 is ordered by its own bytes" with scenarios {
  odd = system.decode_file_name([0x80])
  with_stale_locks(["é/a.pid", "{odd}/a.pid", "z/a.pid"], () => {
    expect findings("check -r rules locks").map(entry => entry.name)
      == ["z/a.pid", "{odd}/a.pid", "é/a.pid"]
  })
}

test "patterns for paths apply only in a tree" with scenarios {
  with_stale_locks(["db/a.pid", "db/sub/b.pid", "x/db/c.pid", "web/d.pid"], () => {
    write_file(
      "rules",
      "**/.git/index.lock file\ndb/*.pid file\n*.pid file \{pid}\nweb/*.pid file\n",
    )
    for place in [".git", "src/.old/r/.git", "src"] { write_file("locks/{place}/index.lock", "") }
    expect_report("check -r", [
      "uncertain  .git/index.lock             it names no process, and no reboot rules its owner out",
      "uncertain  db/a.pid                    it names no process, and no reboot rules its owner out",
      "dead       db/sub/b.pid                its process has ended (process 4194304)",
      "uncertain  src/.old/r/.git/index.lock  it names no process, and no reboot rules its owner out",
      "dead       web/d.pid                   its process has ended (process 4194304)",
      "dead       x/db/c.pid                  its process has ended (process 4194304)",
      "0 live, 3 dead, 3 uncertain",
    ])

    expect run_command("check rules locks") == CommandResult {
      exit_code: 2,
      stderr: "lockjudge: rules:1: a pattern is for a name, and has no slash\n",
    }
  })
}

test "a lock in a tree has the same evidence as in a run on its own folder" with scenarios {
  with_stale_locks(["x/a.pid", "x/b.d/pid", "x/c.pid", "x/d.pid", "x/e.d"], () => {
    start_process(7)
    write_file("locks/x/f.pid", "7\n")
    scene.make_link("x/g.link", "server:8")
    scene.hold_open(7, inode_of("locks/x/b.d/pid"))
    if each(true, false) {
      scene.hold_kernel_lock(inode_of("locks/x/c.pid"))
    } else {
      scene.hold_write_lease(inode_of("locks/x/d.pid"))
    }

    alone = findings("check rules locks/x")
    expect alone.size == 7 and alone.count(entry => entry.verdict == :dead) == 3
    expect findings("check -r rules locks")
      == alone.map(entry => Entry { ..entry, name: "x/{entry.name}" })
  })
}

test "a folder that isn't searched is named, and is an error unless it's mounted" with scenarios {
  with_stale_locks(["x\n/a.pid", "y/a.pid"], () => {
    (exit_code, cause) =
      each((0, "not searched, since something is mounted on it"), (1, "access is denied"))
    main_host().edit_disk(disk => {
      if exit_code == 0 { disk.mount("locks/x\n") } else { disk.denied = ["locks/x\n"] }
    })

    result = run_command("check -r rules locks")
    expect result.exit_code == exit_code
    expect result.stdout.starts_with("dead  y/a.pid")
    [line] = result.stderr.lines() else panic("expected one line")
    expect line.starts_with("lockjudge: locks/x") and line.ends_with(": {cause}")
  })
}

test "a tree whose top can't be listed exits with 2" with scenarios {
  with_stale_locks([], () => {
    expect run_command("check -r rules nowhere")
      == CommandResult { exit_code: 2, stderr: "lockjudge: nowhere: no such file or folder\n" }
  })
}
