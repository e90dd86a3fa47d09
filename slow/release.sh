#!/bin/sh
# Releases separate programs that add this package as README.md says, and runs them. The package's
# own checks can't show that a partner's release works. It takes minutes, so the gate leaves it out.
set -eu

package=$(cd "$(dirname "$0")/.." && pwd)
work=$(mktemp -d)
trap 'rm -rf "$work"' EXIT
cd "$work"

# Runs a command, and only shows what it printed if it fails.
quietly() {
  "$@" > "$work/log" 2>&1 || { cat "$work/log"; exit 1; }
}

as_partner() { sed 's|^import porting|import telecom/porting|' "$1"; }

# Makes a new program in app/ from a main file, with the package added from a folder or an archive.
release() {
  echo "Releasing $(basename "$1")"
  rm -rf app
  quietly stet new app tool
  rm app/src/* app/test/*
  as_partner "$1" > app/src/main.stet
  (cd app && quietly stet add "$2" telecom/porting && quietly stet release)
}

# Each argument is a line that the released program has to print.
expect_output() {
  app/out/main > printed
  printf '%s\n' "$@" | diff - printed
}

readme_example() {
  awk -v wanted="$1" '/^```/ { is_in = /stet/ && ++count == wanted; next } is_in' "$package/README.md"
}

readme_example 1 > first_example.stet
release first_example.stet "$package"
expect_output "07700900123 is with carrier 3"

readme_example 2 > second_example.stet
release second_example.stet "$package"
expect_output \
  "07700900000 to 07700900122: carrier 1 to carrier 3" \
  "07700900124 to 07700900999: carrier 1 to carrier 3" \
  "Same bytes: true"

# Publishing leaves a file in the package's folder, so it's given a copy.
echo "Publishing the package"
cp -R "$package" copy
(cd copy && quietly stet publish "$work/published" porting 1.0)

# It passes even if it warns that importers can't rely on the package's proofs.
if grep -E 'will have to prove|warning:|error:' log; then exit 1; fi

grep -v '^ *claim ' "$package/slow/every_call.stet" > every_call_with_no_claim.stet

for source in "$package" "$work"/published/*.tar; do
  echo "With the package from $source:"

  # That image has the block 0000 to 0999 with carrier 1, and a move of 0123 to carrier 2.
  release "$package/slow/lookup.stet" "$source"
  expect_output "0123 is with carrier 2" < "$package/slow/table.image"

  echo "Testing it with generated numbers"
  mkdir app/tests
  as_partner "$package/tests/generated.tests" > app/tests/generated.tests
  (cd app && quietly stet test --thorough)
  grep '^Tested  *2 tests passed' log

  for program in every_call_with_no_claim.stet "$package/slow/every_call.stet"; do
    release "$program" "$source"
    expect_output \
      "0123 has 4 digits, and is after 0000: true" \
      "It was merged: true" \
      "The block's ends have [1, 3]" \
      "The newest move was at 200" \
      "a phone number is 1 to 18 digits, and nothing else" \
      "0000 is in two blocks" \
      "this isn't an image of a phone number table" \
      "this isn't a patch for a phone number table" \
      "2 runs differ"
  done
done

echo "Every program was released."
