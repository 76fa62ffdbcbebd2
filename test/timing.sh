# A helper for the scripts that compare times. It has no #! line, so it isn't run as a test.

# Takes a name and the program's arguments, and leaves the output in NAME.out and NAME.report.
# Prints the least of three runs' times in milliseconds, since other tests share the machine.
best_time() {
  name=$1
  shift
  for _ in 1 2 3; do
    start=$(date +%s%N)
    "$PROGRAM" "$@" -o "$name.out" 2> "$name.report"
    echo $((($(date +%s%N) - start) / 1000000))
  done | sort -n | head -n 1
}
