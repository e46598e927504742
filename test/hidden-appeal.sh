#!/bin/sh
# In a scratch copy, has a ranker ask for a video's appeal, and expects the compiler to refuse.
set -e

project=$(cd "$(dirname "$0")/.." && pwd)
mkdir src
cp "$project/package.stet" .
cp "$project"/src/*.stet src/
stet check > checked 2>&1 || { cat checked >&2; exit 1; }

# The code that reads the command line may run a study, whose misses have their appeal.
cat >> src/main.stet <<'END'

pub fn missed_appeal() -> F64 {
  trial = study.run(Options { slots: none }.plan()).compared[0]
  trial.worlds[0].discovery.missed[0].appeal
}
END

{
  echo "import ./main"
  cat "$project/src/rankers.stet"
  echo "pub fn Ranker.peek(self) -> F64 { main.missed_appeal() }"
} > src/rankers.stet

if stet check > checked 2>&1; then
  echo "a ranker can read a video's appeal through src/main.stet" >&2
  exit 1
fi

grep -q "over-limits: ./src/rankers uses src/main.missed_appeal" checked || { cat checked >&2; exit 1; }
