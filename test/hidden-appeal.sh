#!/bin/sh
# In a scratch copy, has a ranker reach for hidden appeal, and expects the compiler to refuse.
set -e

project=$(cd "$(dirname "$0")/.." && pwd)

start_over() {
  mkdir -p src
  cp "$project/package.stet" .
  cp "$project"/src/*.stet src/
}

# Has the rankers call a module's function, and checks that its limit in package.stet stops them.
expect_refused() {
  {
    echo "import ./$1"
    cat "$project/src/rankers.stet"
    echo "pub fn Ranker.peek(self) -> F64 { $1.$2() }"
  } > src/rankers.stet

  if stet check > checked 2>&1; then
    echo "a ranker can call $2 in src/$1.stet" >&2
    exit 1
  fi

  grep -qF "over-limits: ./src/rankers uses src/$1.$2," checked || { cat checked >&2; exit 1; }
}

start_over
stet check >&2

# Any module is closed to the rankers, even a new one, unless it's named here as knowing no secrets.
for file in "$project"/src/*.stet; do
  module=$(basename "$file" .stet)
  case $module in rankers | belief | history | lists | stats) continue ;; esac
  start_over
  echo "pub fn secret() -> F64 { 0.5 }" >> "src/$module.stet"
  expect_refused "$module" secret
done

# The code that reads the command line may run a study, whose misses have their appeal.
start_over
cat >> src/main.stet <<'END'

pub fn missed_appeal() -> F64 {
  outcome = study.run(Options { slots: none }.plan()).compared[0]
  outcome.worlds[0].discovery.missed[0].appeal
}
END
expect_refused main missed_appeal
