# What the scripts here share. It has no #! line, so it isn't run as a test.

# Prints a block of a script. Takes its heading, and then its statements.
block() { printf 'transaction '; printf '%s\n' "$@" commit; }

# Runs the script on standard input. Takes how many copies commit, and the ticks that they wait.
expect_waiting() {
  cat > script
  (ulimit -t 15; "$PROGRAM" run shop script --dry-run > report)
  grep -qx "Committed  *$1  *$1" report
  grep -qx "Ticks spent waiting  *$2  *$2" report
  grep -qx " *$2  100.0%  *$2  *in all" report
}

# Runs the script on standard input with a full ranking, and with no waiting limit in reach, since
# reaching one saves work. Everything has to commit, and all of the waiting has to be blamed.
expect_quick() {
  cat > script
  (ulimit -t 10; "$PROGRAM" run shop script --dry-run --top 1000000 --limit 1000000000 > report)
  grep -qx 'Rolled back  *0  *0' report
  ticks=$(awk '/^Ticks spent waiting/ && $4 > 0 { print $4 "  100.0%  *" $5 }' report)
  grep -qx " *$ticks  *in all" report
}
