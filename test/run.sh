#!/bin/sh
# Tests the output and exit codes of the built program, $PROGRAM.
. "$(dirname "$0")/helpers.sh"

printf 'room Hall\nstart Hall\ngoal Hall\n' > hall.world
expect_exit 0 hall.world
expect_text out 'You can now win in Hall'

printf 'item Sword\n' >> hall.world
expect_exit 1 hall.world
expect_text err 'more items (1) than chests (0)'

expect_exit 2 missing
expect_text err 'no such file or folder'

expect_exit 0 --help
expect_text out usage
