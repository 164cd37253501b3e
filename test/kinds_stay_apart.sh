#!/bin/sh
# A program that merges one kind of summary into the other mustn't compile.
set -eu
mkdir -p tmp
program=tmp/kinds_stay_apart.stet
trap 'rm -f "$program"' EXIT

check_merge() {
  cat > "$program" <<END
import powersums

fn main() {
  var total = powersums.$1.new()
  total.merge(powersums.$2.new())
  Console.print("{total.count}")
}
END
  stet check "$program" 2>&1
}

check_merge LongTailSummary LongTailSummary
for kinds in "Summary LongTailSummary" "LongTailSummary Summary"; do
  if report=$(check_merge $kinds); then
    echo "a merge was allowed: $kinds"
    exit 1
  fi

  echo "$report" | grep 'kinds_stay_apart.stet:5:.*mismatch'
done
