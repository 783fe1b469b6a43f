# hold.py WAY PATH... holds each path in that way, makes the file held.PID, and waits to be killed.
import fcntl, os, sys, time


# SIGIO is left to kill this process, as it does by default.
def write_lease(path):
    fcntl.fcntl(os.open(path, os.O_RDONLY), fcntl.F_SETLEASE, fcntl.F_WRLCK)


for path in sys.argv[2:]:
    globals()[sys.argv[1]](path)
open(f"held.{os.getpid()}", "w").close()
time.sleep(100)
