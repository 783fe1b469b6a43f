#!/bin/sh
# Checks and clears 20,000 folders beside 100,000 open files. Run it in an empty folder, with the
# built program's path in PROGRAM.
holders=100 cleared=locks time_limit=600 exec "$(dirname "$0")/../test/large_tree.sh"
