#!/bin/sh
# On real threads, a failed model's readers get each window that it finished, and its publishers go
# on. Every failure is reported, and the program ends in failure.
set -eu

# README.md has to show the very code that's tested here.
shown() { sed -n '/^pub data ModelsFailed/,$p' "$1" | sed '/^```/,$d'; }
[ "$(shown README.md)" = "$(shown demo/threads.stet)" ] || { echo "README.md differs"; exit 1; }

work=$(mktemp -d)
trap 'rm -rf "$work"' EXIT
stet build demo/one_failure.stet -o "$work/main"

# Compares the exit code, the output and the sorted log with what's on standard input.
expect_when_failing() {
  code=0
  "$work/main" "$1" >"$work/out" 2>"$work/log" </dev/null || code=$?
  { echo "exit $code"; cat "$work/out"; LC_ALL=C sort "$work/log"; } >"$work/all"
  diff - "$work/all"
}

expect_when_failing air <<'END'
exit 1
soil read 100
soil read 100
soil read 100
"air" failed: BlewUp { model: "air" }
"soil" failed: "air has stopped publishing rain; the failure began with air, in its step at 10800s"
error: ModelsFailed { count: 2 }
END

expect_when_failing soil <<'END'
exit 1
air took step 0
air took step 1
air took step 2
air took step 3
air took step 4
air took step 5
"soil" failed: BlewUp { model: "soil" }
error: ModelsFailed { count: 1 }
END
