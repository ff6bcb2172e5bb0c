#!/bin/sh
# The gate checks every log's fingerprint in native code. This checks them in the JavaScript that
# the page really runs, which takes a minute or so.
set -e
cd "$(dirname "$0")/.."
stet test --js site/src/wood/numbers.tests
