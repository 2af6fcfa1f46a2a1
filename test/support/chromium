#!/bin/sh
# Starts Chromium with its network service inside the browser's own process. As a separate process,
# it can still be writing to the profile after the browser has gone, and removing that then fails.
exec chromium --enable-features=NetworkServiceInProcess2 "$@"
