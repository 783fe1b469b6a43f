# Shared by the scripts beside it, which start in an empty folder.

children=
trap 'kill $children 2> /dev/null || true' EXIT

# Starts a process that ends with the script at the latest, and sets $child to its number.
start() {
  "$@" > /dev/null 2>&1 &
  child=$!
  children="$children $child"
}

fail() {
  echo "$*"
  exit 1
}

need() {
  if ! command -v "$1" > /dev/null; then
    echo "it needs $1" > "$SKIP_FILE"
    exit 0
  fi
}

# Waits up to 20 s for a command to succeed.
wait_until() {
  for _ in $(seq 200); do
    if "$@"; then return; fi
    sleep 0.1
  done
  fail "timed out waiting for: $*"
}

# hold WAY PATH... starts a process that holds those paths in one of hold.py's ways, as $child.
hold() {
  start python3 "$(dirname "$0")/hold.py" "$@"
  wait_until [ -e held.$child ]
}

# Ends a process, and checks that no other signal had ended it first.
release() {
  kill "$1" 2> /dev/null || true
  status=0
  wait "$1" 2> /dev/null || status=$?
  [ $status = 143 ] || fail "process $1 had already ended, with $status"
  rm "held.$1"
}

# expect_reason NAME REASON checks a lock's line in the file report, which --json wrote.
expect_reason() {
  grep -F "{\"name\":\"$1\"," report | grep -qF "\"reason\":\"$2\"" ||
    fail "expected $2 for $1, but got: $(cat report)"
}

# Linux's limit on process numbers is at most this, and the limit itself is never given out.
no_such_pid=4194304

# Nothing else uses this folder, which the judge has to be told if the tests run in a container.
options=
grep -qs kthreadd /proc/2/comm || options=--container-only
lockjudge() { timeout "${time_limit:-50}" "$PROGRAM" "$@" $options; }

mkdir locks
cat > rules <<'RULES'
*.pid    file           {pid}
*.lease  file           {host} {time}
*.link   link           {host}:{pid}
*.d      directory/pid  {pid}
RULES
