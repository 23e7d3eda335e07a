#!/bin/sh
# Starts $REAL_CHROME for test/play.sh, with a different profile folder from the one that it's given.
#
# screenshots.mjs kills Chromium and removes the given folder at once. Chromium's network process lives a
# moment longer, and saves its state in the profile, so the removal would often fail with ENOTEMPTY.
# This profile is in the script's TMPDIR, which `stet test` removes once the script's processes have ended.
for argument do
  shift
  case $argument in
    --user-data-dir=*) argument=--user-data-dir=$(mktemp -d) || exit ;;
  esac
  set -- "$@" "$argument"
done
exec "$REAL_CHROME" "$@"
