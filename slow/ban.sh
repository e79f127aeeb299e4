#!/bin/sh
set -e
# Runs test/ban_steps.py with its web apps built, and not only checked.

cd "$(dirname "$0")/.."
test/ban_steps.py --build-web-apps
