#!/bin/sh
# A partner's release has to prove each `proved require` of a `pub` function, even in a private
# module, and that takes minutes of the package's proofs. So those functions have to be `internal`.
set -eu

find . -name '*.stet' -not -path './tmp/*' -exec awk '
  /^([a-z]+ )*fn / { signature = $0 }
  /^ +proved require / && signature ~ /^(pub|export) / {
    print FILENAME ":" FNR ": every partner would have to prove this"
    found = 1
  }
  END { exit found }
' {} +
