// Looks for a lock's owner, whatever the clock, the disk or a container may hide.
import server/scenarios { main_host, move_clock, read_file, run_command, wait, write_file }
import ./reports { verdicts }
import ./scene { make_directory, make_link, on_machine, reboot, start_process }

test "a year's wait condemns nothing" with scenarios {
  on_machine(() => {
    start_process(7)
    write_file("locks/a.pid", "7\n")
    write_file("locks/b.pid", "")
    write_file("locks/c.lease", "server 5\n")
    make_directory("d.d")
    if each(true, false) { wait(8760h) } else { move_clock(8760h) }
    expect verdicts().size == 4
    expect not verdicts().any(line => line.starts_with("dead"))
  })
}

test "a /proc that was mounted after the clock was set doesn't show a reboot" with scenarios {
  on_machine(() => {
    start_process(7)
    write_file("locks/a.pid", "7\n")
    move_clock(24h)
    scene.mount_private_proc()
    expect verdicts() == ["uncertain a.pid"]
  })
}

test "the margin decides how much later a reused number has to be" with scenarios {
  on_machine(() => {
    write_file("locks/a.pid", "7\n")
    wait(30s)
    start_process(7)
    expect verdicts() == ["uncertain a.pid"]
    expect verdicts("--margin 10s") == ["dead a.pid"]
  })
}

test "a lock stays if its owner is caught in an exec from another thread" with scenarios {
  on_machine(() => {
    write_file("locks/db.pid", "7\n")

    // This is the thread that was its first, which Linux has just discarded.
    write_file("/proc/7/stat", "7 (app) Z {"0 ".repeat(16)}0 0 0 0 0\n")
    expect run_command("clear rules locks --only db.pid").exit_code == 4
    expect read_file("locks/db.pid") == "7\n"
  })
}

test "on a network disk, only a lock that names this host can be dead" with scenarios {
  on_machine(() => {
    write_file("/proc/self/mountinfo", "1 0 0:1 / / rw - nfs4 files:/ rw\n")
    write_file("locks/a.pid", "7\n")
    make_link("b.link", "server:7")
    expect verdicts() == ["uncertain a.pid", "dead b.link"]
  })
}

test "in a container, a lock on any disk may belong to a process outside" with scenarios {
  on_machine(() => {
    kernel_thread = "2 (kthreadd) S 0 0 0 0 -1 2129984 0\n"
    impostor = "2 (kthreadd) S 1 2 2 0 -1 4194560 0\n"
    (process_2, root_and_mount_point, expected) = each(
      (impostor, "/srv/locks /locks", "uncertain a.pid"),
      (impostor, "/ /locks", "uncertain a.pid"),
      (impostor, "/containers/7 /", "uncertain a.pid"),
      (kernel_thread, "/srv/locks /locks", "dead a.pid"),
    )

    write_file("/proc/self/mountinfo", "1 0 0:1 {root_and_mount_point} rw - ext4 /dev/vda rw\n")
    write_file("/proc/2/stat", process_2)
    write_file("locks/a.pid", "7\n")
    expect verdicts() == [expected]
    expect verdicts("--container-only") == ["dead a.pid"]
  })
}

test "a container that's lent the whole of /run/lock leaves the host's locks" with scenarios {
  on_machine(() => {
    write_file("/proc/2/stat", "2 (sh) S 1 2 2 0 -1 4194560 0\n")
    write_file("/proc/self/mountinfo", "1 0 0:1 / /run/lock rw - tmpfs tmpfs rw\n")
    write_file("locks/a.pid", "7\n")
    expect run_command("clear rules locks").exit_code == 0
    expect read_file("locks/a.pid") == "7\n"
  })
}

test "a container that has a folder to itself can go by its own clock" with scenarios {
  on_machine(() => {
    make_directory("a.mutex")
    reboot()
    start_process(2)
    expect verdicts() == ["uncertain a.mutex"]
    expect verdicts("--container-only") == ["dead a.mutex"]
  })
}

test "where /proc hides processes, one in a container may have the number" with scenarios {
  on_machine(() => {
    write_file("locks/a.pid", "7\n")
    if each(true, false) {
      scenarios.remove_file("/proc/2/stat")
    } else {
      main_host().edit_disk(disk => disk.denied = ["/proc/2/stat"])
    }

    expect verdicts() == ["uncertain a.pid"]
    expect verdicts("--container-only") == ["dead a.pid"]
  })
}
