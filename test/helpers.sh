# What the shell scripts share. It has no #! line, so that it isn't run as a test.

expect_equal() { [ "$1" = "$2" ] || { echo "expected '$2', but got '$1'"; exit 1; }; }
expect_match() { case "$1" in $2) ;; *) echo "expected '$2', but got '$1'"; exit 1 ;; esac; }
