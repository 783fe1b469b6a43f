# hold.py WAY PATH... holds each path in that way, makes the file held.PID, and waits to be killed.
import fcntl, os, signal, sys, time


def reading(path):
    os.open(path, os.O_RDONLY | os.O_NONBLOCK)


# SIGIO is left to kill this process, as it does by default.
def write_lease(path):
    fcntl.fcntl(os.open(path, os.O_RDONLY), fcntl.F_SETLEASE, fcntl.F_WRLCK)


def write_lease_and_flock(path):
    file = os.open(path, os.O_RDWR)
    fcntl.flock(file, fcntl.LOCK_EX)
    fcntl.fcntl(file, fcntl.F_SETLEASE, fcntl.F_WRLCK)


# A write lease that its holder has been asked to give up, and hasn't. An open would wait for it.
def contested_lease(path, flags):
    signal.signal(signal.SIGIO, signal.SIG_IGN)
    write_lease(path)
    try:
        os.open(path, flags | os.O_NONBLOCK)
    except BlockingIOError:
        signal.signal(signal.SIGIO, signal.SIG_DFL)


def lease_wanted_by_reader(path):
    contested_lease(path, os.O_RDONLY)


def lease_wanted_by_writer(path):
    contested_lease(path, os.O_WRONLY)


for path in sys.argv[2:]:
    globals()[sys.argv[1]](path)
open(f"held.{os.getpid()}", "w").close()
time.sleep(100)
