# Helpers for the scripts that need a real browser. With no #! line, this isn't run as a test.

# Ends the script as skipped, for the reason given.
skip() {
  echo "$1" > "$SKIP_FILE"
  exit 0
}

# Runs Chromium with these arguments, and keeps its files in the working folder.
browse() {
  HOME=$PWD timeout 60 chromium --headless --no-sandbox --disable-background-networking \
    --user-data-dir=profile "$@" 2> browser.log
}

skip_without_chromium() {
  echo 'One page' > trial.html
  browse --dump-dom trial.html | grep -q 'One page' || skip "there's no Chromium"
}
