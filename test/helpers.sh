# What the scripts here share. It has no #! line, so it isn't run as a test.

# exits_with CODE ARGUMENT... runs the built program, and fails unless it exits with that code.
exits_with() {
  expected=$1
  shift
  code=0
  "$PROGRAM" "$@" || code=$?
  test "$code" -eq "$expected"
}
