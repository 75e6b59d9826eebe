#!/bin/sh
# Chromium, for test/play.sh, with its network service inside the browser's process. In a process of
# its own, the service outlives the browser, and saves its state in the profile while Stet is removing
# that folder, which fails the script with ENOTEMPTY.
exec chromium --enable-features=NetworkServiceInProcess2 "$@"
