#!/bin/sh
# Starts Chromium for test/play.sh, with its network service inside the browser's own process.
# As a process of its own, that service outlives the browser for a moment, and saves a file in the
# profile while the profile is being deleted. On a busy machine, play.sh then fails with ENOTEMPTY.
exec chromium --enable-features=NetworkServiceInProcess2 "$@"
