#!/bin/sh
# Judges a live directory lock in which a subfolder keeps being replaced by a file or a link.
set -eu
. "$(dirname "$0")/helpers.sh"

mkdir locks/db.d
echo $$ > locks/db.d/pid
(cd locks/db.d && seq -f file%g 2000 | xargs touch)  # These are examined before cache is listed.
start timeout 100 sh -c 'cd locks/db.d && while true; do
  mkdir cache; sleep .02; rmdir cache; touch cache; sleep .02; rm cache
  mkdir cache; sleep .02; rmdir cache; ln -s . cache; sleep .02; rm cache
done'

for _ in $(seq 30); do
  for command in check clear; do
    code=0
    lockjudge $command -r rules locks > report || code=$?
    case "$code $(head -n 1 report)" in
      "0 live  db.d "* | "1 uncertain  db.d "*) ;;
      *) fail "$command exited with $code: $(cat report)" ;;
    esac
  done
done
