# Notes

## Open questions
- **Can a lock that names no host come from somewhere this machine can't see?** On a network disk
  it can, so there it's uncertain. On a local disk it's taken to be this machine's. That's wrong if
  the disk is exported to other machines. Nothing in such a lock could show that, so applications
  that share a folder in that way need a `{host}`.
- **Which folders does a container share?** A judge in a container can't see the processes outside.
  It takes a bind-mounted folder to be shared with them, and the container's root and a whole
  mounted disk to be its own. Run it on the host if such a disk is shared.
- **How far can the clock be trusted?** A reboot or a reused number is shown by comparing times.
  A clock that has been set forward since boot is detected and allowed for, and there's a margin
  besides. One that was set back by more than the margin, and then forward again, leaves no trace.
- **What about an application that breaks its own stale lock just as a cleaner does?** Linux can't
  move a name only if it's still the same file. So the cleaner looks just before the move and just
  after it, and puts back what it shouldn't have taken. The name is free for that instant.

## Rules that always hold
1. A lock is cleared only if its owner is provably gone: the machine has rebooted since, or no
   process has its number, or every process that has it started after the lock was last touched.
2. Age alone never condemns a lock.
3. A lock from another host is always uncertain.
4. An empty lock that may still be getting written is left alone.
5. Two cleaners working together never remove a fresh lock that replaced a stale one.
6. No lock is ever destroyed. A dead one is set aside with its evidence, even if the cleaner is
   killed or the power fails.
7. Checking changes nothing.
