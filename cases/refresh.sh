#!/bin/sh
# Rewrites each case's report from its script. Run it after a change of wording, and read the diff,
# since the tests will expect whatever it writes.
set -eu

cd "$(dirname "$0")/.."
stet build
for script in cases/*/*.txt; do
  tmp/main "$script" > "${script%.txt}.report"
done
