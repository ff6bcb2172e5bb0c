#!/bin/sh
# The gate checks the fingerprints of every log and its orders in native code. This checks them in
# the JavaScript that the page really runs, which takes a few minutes.
set -e
cd "$(dirname "$0")/.."
stet test --js site/src/wood/numbers.tests
stet test --js site/src/order_book.tests
