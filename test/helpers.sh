# What the scripts in this folder share. This file is read by them, and is not run itself.

# Runs the program, saves what it prints in the files out and err, and checks its exit code.
expect_exit() {
  expected=$1
  shift
  code=0
  "$PROGRAM" "$@" > out 2> err || code=$?
  [ "$code" = "$expected" ] || { echo "$*: expected exit $expected, got $code: $(cat err)"; exit 1; }
}

expect_count() {
  count=$(grep -cF -- "$2" out || true)
  [ "$count" = "$1" ] || { echo "expected $1 lines with '$2', got $count"; exit 1; }
}

# Prints $1 documents, each of which needs the next, and the last the first.
circle_of() {
  awk -v size="$1" 'BEGIN {
    for (i = 0; i < size; i++) print "document D" i "\n needs D" (i + 1) % size
  }'
}
