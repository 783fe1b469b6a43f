const boot = Moment.from_seconds(1_800_000_000)
const here = Machine { host: "db1", boot, earliest_boot: boot, has_local_disk: true }
const on_network_disk = Machine { ..here, has_local_disk: false }

// A lock that was written that long after the boot.
fn lock_at(uptime: Duration, signature: Signature = Signature { pid: 700 }) -> Evidence {
  Evidence {
    machine: here,
    contents: :signed(signature),
    modified: boot + uptime,
    changed: boot + uptime,
  }
}

fn Evidence.beside(self, state: ProcessState, is_in_container: Bool = false) -> Evidence {
  Evidence { ..self, suspects: @suspects + [Suspect { state, is_in_container }] }
}

fn Evidence.reason(self) -> Reason { judge(self, 60s) }

test "a process number is weighed against the process that has it now" {
  lock = lock_at(1h)
  expect lock.reason() == :process_gone
  expect lock.beside(:zombie).reason() == :process_gone
  expect lock.beside(:hidden).reason() == :possible_owner
  expect lock.beside(:running(5s)).reason() == :owner_running
  expect lock.beside(:running(1h + 2s)).reason() == :owner_running
  expect lock.beside(:running(1h + 3s)).reason() == :possible_owner
  expect lock.beside(:running(1h + 60s)).reason() == :possible_owner
  expect lock.beside(:running(1h + 61s)).reason() == :number_reused
}

test "a date in the future doesn't make a later process the owner" {
  lock = each(Evidence { ..lock_at(1h), modified: boot + 876_000h }, lock_at(1h, Signature {
    pid: 700,
    time: boot + 24h,
  }))

  expect lock.beside(:running(5s)).reason() == :owner_running
  expect lock.beside(:running(2h)).reason() == :possible_owner
}

test "a process in a container may be the owner" {
  expect lock_at(1h).beside(:running(5s), true).reason() == :possible_owner
  expect lock_at(1h).beside(:running(2h)).beside(:running(5s), true).reason() == :possible_owner
  expect lock_at(1h).beside(:running(2h), true).reason() == :number_reused
  expect lock_at(1h).beside(:zombie).beside(:running(2h), true).reason() == :number_reused
}

test "a judge that can't see every process goes only by the boot" {
  machine = Machine { ..here, sees_all_processes: false }
  expect Evidence { ..lock_at(1h), machine }.reason() == :out_of_sight
  expect Evidence { ..lock_at(1h), machine }.beside(:running(2h)).reason() == :out_of_sight
  expect Evidence { ..lock_at(-1h), machine }.reason() == :before_boot
}

test "a reboot ends every owner" {
  expect lock_at(-61s).beside(:running(0s)).beside(:hidden).reason() == :before_boot
  expect lock_at(-61s, Signature {}).reason() == :before_boot
  expect lock_at(-60s, Signature {}).reason() == :no_process
}

test "the latest of a lock's times counts" {
  old_lock = lock_at(-24h, Signature { host: "db1" })
  expect old_lock.reason() == :before_boot
  expect Evidence { ..old_lock, changed: boot }.reason() == :no_process
  expect Evidence { ..old_lock, modified: boot + 876_000h }.reason() == :no_process
  expect lock_at(-24h, Signature { host: "db1", time: boot }).reason() == :no_process
}

test "a clock that was set forward doesn't look like a reboot or a reused number" {
  machine = Machine { ..here, boot: boot + 24h }
  expect Evidence { ..lock_at(1h, Signature {}), machine }.reason() == :no_process
  expect Evidence { ..lock_at(1h), machine }.beside(:running(5s)).reason() == :possible_owner
  expect Evidence { ..lock_at(1h), machine }.reason() == :process_gone
}

test "only a lock from this host is judged" {
  expect lock_at(-24h, Signature { pid: 700, host: "db2" }).reason() == :other_host
  expect lock_at(-24h, Signature { pid: 700, host: "db1.example" }).reason() == :other_host
  expect lock_at(-24h, Signature { pid: 700, host: "DB1" }).reason() == :before_boot
}

test "on a network disk, a lock needs its own host and time" {
  shared_lock = Evidence { ..lock_at(-24h), machine: on_network_disk }
  expect shared_lock.reason() == :unknown_host

  named = Evidence { ..shared_lock, contents: :signed(Signature { pid: 700, host: "db1" }) }
  expect named.reason() == :process_gone
  expect named.beside(:running(5s)).reason() == :possible_owner

  dated = Contents.signed(Signature { host: "db1", time: boot - 24h })
  expect Evidence { ..shared_lock, contents: dated }.reason() == :before_boot

  nameless = Evidence {
    ..shared_lock,
    machine: Machine { ..on_network_disk, host: "localhost" },
    contents: :signed(Signature { pid: 700, host: "localhost" }),
  }

  expect nameless.reason() == :unknown_host
}

// A lock on a network disk that names `host`, as does the machine that judges it.
fn lock_of_namesake(host: Str) -> Evidence {
  Evidence {
    ..lock_at(1h, Signature { pid: 700, host }),
    machine: Machine { ..on_network_disk, host },
  }
}

test "two machines that were never named don't clear each other's locks" {
  expect lock_of_namesake("localhost.localdomain").reason() == :unknown_host
}

test "on a network disk, no spelling of a loopback name identifies a host" {
  name = each("localhost", "LocalHost", "localhost4", "localhost6", "ip6-localhost")
  lock = lock_of_namesake(name + each("", ".", ".localdomain", ".localdomain6", ".example.com"))
  expect lock.reason() == :unknown_host

  machine = Machine { ..lock.machine, has_local_disk: true }
  expect Evidence { ..lock, machine }.reason() == :process_gone
}

test "a name that only resembles a loopback name identifies its host" {
  host = each("db1", "db1.localdomain", "localhosting", "my-localhost")
  expect lock_of_namesake(host).reason() == :process_gone
}

test "an empty lock is dead only if its writer was here, before the boot" {
  expect Evidence { ..lock_at(1h), contents: :empty(false) }.reason() == :empty
  expect Evidence { ..lock_at(-1h), contents: :empty(true) }.reason() == :empty
  expect Evidence { ..lock_at(-1h), contents: :empty(false) }.reason() == :before_boot
}

test "a lock that's in use or can't be understood stays" {
  expect Evidence { ..lock_at(-1h), has_kernel_lock: true }.reason() == :kernel_lock
  expect Evidence { ..lock_at(-1h), is_open_for_writing: true }.reason() == :being_written
  expect Evidence { ..lock_at(-1h), contents: :unrecognized }.reason() == :unrecognized
}

test "only a reboot condemns a lock that has a socket" {
  lock = Evidence { ..lock_at(1h), has_socket: true }
  expect lock.reason() == :has_socket
  expect lock.beside(:running(2h)).reason() == :has_socket
  expect lock.beside(:running(5s)).reason() == :owner_running
  expect lock.beside(:hidden).reason() == :possible_owner
  expect Evidence { ..lock_at(-60s), has_socket: true }.reason() == :has_socket
  expect Evidence { ..lock_at(-61s), has_socket: true }.reason() == :before_boot
  expect Evidence { ..lock_at(-61s), has_socket: true, holders: [7] }.reason() == :held_open
}
