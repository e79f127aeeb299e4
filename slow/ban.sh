#!/bin/sh
set -e
# Runs test/ban.py with its web apps built, and not only checked.

cd "$(dirname "$0")/.."
test/ban.py --build-web-apps
