#!/bin/sh
# Checks three things about the C header's text, which would hold for a call or a field that's added
# later too.
set -eu

# The scripts run side by side, so this one builds in a folder of its own.
stet build --lib c ancient.stet -o dist/header
header=dist/header/ancient.h

# A call can change a game if it takes a pointer to one that isn't const. Its claims are in the
# comment above it, which begins after a blank line.
every_edit_claims_to_keep_the_setup_and_the_start() {
  awk '
    /^$/ { is_claimed = 0 }
    index($0, "`@setup == old @setup and @start == old @start`") { is_claimed = 1; claims++ }
    /[(,] ?ancient_Game \*.*;$/ && !/ancient_drop_Game/ && !is_claimed {
      print "May change the setup: " $0
      bad = 1
    }
    END { exit bad || !claims }
  ' "$header"
}

# A value outside its range aborts the caller. The header gives the range of a field or a parameter
# in a comment, as in "Size where 0 <= it <= 1 << 56".
no_turn_limit_has_a_range() {
  if grep 'turn_limit[;:] .* where ' "$header"; then
    echo "A turn limit has a range."
    return 1
  fi
}

# A struct is ranged if one of its fields has a range, or is a ranged struct. One pass finds them
# all, since the header gives each type after those in it.
no_number_in_a_move_has_a_range() {
  awk '
    /^typedef struct/ { is_ranged = 0 }
    /; +\/\/ .* where / || ($1 ";") in ranged { is_ranged = 1 }
    /^} ancient_/ && is_ranged { ranged[$2] }
    /^} ancient_Move;/ { takes_any = !is_ranged }
    END {
      if (!takes_any) print "A number in a Move has a range."
      exit !takes_any
    }
  ' "$header"
}

every_edit_claims_to_keep_the_setup_and_the_start
no_turn_limit_has_a_range
no_number_in_a_move_has_a_range
