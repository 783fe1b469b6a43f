# hold.py WAY PATH... holds each path in that way, makes the file held.PID, and waits to be killed.
import ctypes, fcntl, os, signal, socket, sys, threading, time

libc = ctypes.CDLL(None)
CLONE_FILES = 0x400
ready = os.path.abspath(f"held.{os.getpid()}")


def wait():
    open(ready, "w").close()
    time.sleep(100)


def reading(path):
    os.open(path, os.O_RDONLY | os.O_NONBLOCK)


def reading_1000_times(path):
    for _ in range(1000):
        reading(path)


def writing(path):
    os.open(path, os.O_WRONLY)


def path_only(path):
    os.open(path, os.O_PATH | os.O_NOFOLLOW)


def working_directory(path):
    os.chdir(path)


def in_thread_with_own_files(path):
    def run():
        libc.unshare(CLONE_FILES)
        reading(path)
        wait()

    threading.Thread(target=run).start()
    sys.exit()


def after_first_thread_ends(path):
    def run():
        while ") Z" not in open("/proc/self/stat").read():
            time.sleep(0.01)
        wait()

    reading(path)
    threading.Thread(target=run).start()
    libc.pthread_exit(None)


# It ends as soon as anyone connects.
def listening(path):
    def serve():
        server.accept()
        os._exit(0)

    server = socket.socket(socket.AF_UNIX)
    server.bind(path)
    server.listen()
    threading.Thread(target=serve, daemon=True).start()


def read_lease(path):
    fcntl.fcntl(os.open(path, os.O_RDONLY), fcntl.F_SETLEASE, fcntl.F_RDLCK)


# SIGIO is left to kill this process, as it does by default.
def write_lease(path):
    fcntl.fcntl(os.open(path, os.O_RDONLY), fcntl.F_SETLEASE, fcntl.F_WRLCK)


def write_lease_and_flock(path):
    file = os.open(path, os.O_RDWR)
    fcntl.flock(file, fcntl.LOCK_EX)
    fcntl.fcntl(file, fcntl.F_SETLEASE, fcntl.F_WRLCK)


# A write lease that its holder has been asked to give up, and hasn't. An open would wait for it.
def contested_lease(path, flags):
    signal.signal(signal.SIGIO, signal.SIG_IGN)
    write_lease(path)
    try:
        os.open(path, flags | os.O_NONBLOCK)
    except BlockingIOError:
        signal.signal(signal.SIGIO, signal.SIG_DFL)


def lease_wanted_by_reader(path):
    contested_lease(path, os.O_RDONLY)


def lease_wanted_by_writer(path):
    contested_lease(path, os.O_WRONLY)


for path in sys.argv[2:]:
    globals()[sys.argv[1]](path)
wait()
