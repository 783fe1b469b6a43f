// Judges locks that something may still hold, or be writing.
import io
import server/scenarios { main_host, read_file, run_command, wait, write_file }
import ./reports { expect_report, findings, verdicts }
import ./scene { hold_kernel_lock, names_in, no_such_pid, on_machine, reboot, start_process }

test "a kernel lock keeps a lock alive after its writer has gone" with scenarios {
  on_machine(() => {
    write_file("locks/a.pid", "7\n")
    write_file("locks/b.d/pid", "7\n")
    hold_kernel_lock(scene.inode_of("locks/b.d/pid"))
    expect verdicts() == ["dead a.pid", "live b.d"]
  })
}

test "a directory stays if something deep in it is locked or recent" with scenarios {
  on_machine(() => {
    write_file("locks/a.mutex/sub/x", "1")
    write_file("locks/b.mutex/sub/x", "1")
    write_file("locks/c.mutex/sub/x", "1")
    reboot()
    hold_kernel_lock(scene.inode_of("locks/a.mutex/sub/x"))
    write_file("locks/b.mutex/sub/x", "2")
    expect verdicts() == ["live a.mutex", "uncertain b.mutex", "dead c.mutex"]
    expect run_command("clear rules locks").exit_code == 0
    expect names_in("locks") == [".set-aside", "a.mutex", "b.mutex", "notes.txt"]
    expect read_file("locks/.set-aside/0001-c.mutex/lock/sub/x") == "1"
  })
}

test "a held lock that's mounted from another disk isn't dead" with scenarios {
  on_machine(() => {
    write_file("locks/a.pid", "7\n")
    main_host().edit_disk(disk => disk.mount("locks/a.pid"))
    stat = main_host().run_function(() => io.stat("locks/a.pid")) else panic("it's there")
    file = "00:{stat.device.hex(2)}:{stat.inode}"
    write_file("/proc/locks", "1: FLOCK  ADVISORY  WRITE 5 {file} 0 EOF\n")
    result = run_command("check rules locks")
    expect result.stdout.starts_with("uncertain") and result.exit_code == 1
  })
}

test "being open saves a lock from each way to be dead, and changes no other answer"
    with scenarios {
  on_machine(() => {
    write_file("locks/a.pid", "8\n")
    reboot()
    write_file("locks/b.pid", "8\n")
    write_file("locks/c.pid", "7\n")
    wait(10m)
    start_process(7)
    write_file("locks/d.pid", "7\n")
    write_file("locks/e.pid", "")
    write_file("locks/f.lease", "laptop 5\n")
    closed = findings("check rules locks")
    expect closed[..3].map(entry => entry.reason)
      == ["before_boot", "process_gone", "number_reused"]

    for name in names_in("locks") { scene.hold_open(7, scene.inode_of("locks/{name}")) }
    open = findings("check rules locks")
    expect open[..3].all(
      entry => entry.reason == "held_open" and entry.evidence.has("process 7 has it open")
    )
    expect open[3..] == closed[3..]
  })
}

test "each dead lock's evidence says if a process's open files were hidden" with scenarios {
  on_machine(() => {
    start_process(7)
    write_file("locks/a.pid", "8\n")
    write_file("locks/b.d/pid", "8\n")
    scene.hold_open(7, scene.inode_of("locks/a.pid"))
    main_host().edit_disk(disk => disk.denied = ["/proc/7/task/7/fdinfo"])
    doubt = "Linux won't show some processes' open files, so it was judged without them"
    expect findings("check rules locks")
        .count(entry => entry.verdict == :dead and entry.evidence.has(doubt))
      == 2
    expect run_command("clear rules locks").exit_code == 0
    expect read_file("locks/.set-aside/0002-b.d/evidence.json")?.contains(doubt) == true
  })
}

test "a file that's only named like a socket saves nothing" with scenarios {
  on_machine(() => {
    write_file("locks/a.d/pid", no_such_pid)
    write_file("locks/a.d/sock", "")
    write_file("locks/a.d/run/api.sock", "a plain file\n")
    expect_report("clear", [
      "dead  a.d  its process has ended (process 4194304)",
      "    set aside in .set-aside/0001-a.d",
      "0 live, 1 dead, 0 uncertain",
    ])
  })
}

test "a lock that's only named like a lease is read" with scenarios {
  on_machine(() => {
    write_file("rules", "*.lease file \{pid}\n")
    write_file("locks/a.lease", no_such_pid)
    expect_report("check", [
      "dead  a.lease  its process has ended (process 4194304)",
      "0 live, 1 dead, 0 uncertain",
    ])
  })
}

test "a half-written number condemns nothing, even if its writer can't be seen" with scenarios {
  on_machine(() => {
    start_process(812)
    scene.write_foreign_file("a.pid", "81")
    expect verdicts() == ["uncertain a.pid"]
  })
}

test "no part of a held lock is dead, however much an unseen writer has written" with scenarios {
  on_machine(() => {
    (template, whole) = each(
      (`{pid}`, "  812\n"),
      (`{pid} {*}`, "812\n/var\n"),
      (`{*} {pid}`, "job 7 812\n"),
      (`{pid}@{host}`, "9@server2\n"),
      (`[{pid}]`, "[812]"),
    )

    write_file("rules", "a file {template}\na directory/pid {template}\n")
    start_process(812)
    path = each("a", "a/pid")
    for size in 0..=whole.size {
      scene.write_foreign_file(path, whole.bytes[..size])
      expect verdicts() is ["live a" | "uncertain a"]
    }
  })
}

test "a writer that can't be ruled out saves only a lock that may be unfinished" with scenarios {
  on_machine(() => {
    write_file("rules", "*.pid file \{pid}\n*.json file [\{pid}]\n")
    write_file("locks/empty.pid", "")
    write_file("locks/old.pid", "8")
    reboot()
    write_file("locks/line.pid", "8\n")
    write_file("locks/list.json", "[8]")
    write_file("locks/new.pid", "8")
    expect verdicts().all(line => line.starts_with("dead"))

    main_host().edit_disk(disk => disk.user = 1000)
    expect verdicts() == [
      "uncertain empty.pid",
      "dead line.pid",
      "dead list.json",
      "uncertain new.pid",
      "dead old.pid",
    ]
  })
}
