# What the tests' optimizers can call. With no #! line, this isn't run as a test itself.

# put FILE SCORE saves a whole layout, which is its score and then a line that says "end".
put() { printf '%s\nend\n' "$2" > "$1"; }

# offer FILE SCORE saves a layout and announces it.
offer() { put "$1" "$2"; echo "LAYOUT $1"; }

# await_file FILE waits until there's such a file.
await_file() { until [ -e "$1" ]; do sleep 0.02; done; }

# await_score FILE SCORE waits until the file has that score.
await_score() { until [ "$(head -n 1 "$1" 2> /dev/null)" = "$2" ]; do sleep 0.01; done; }
