# What the scripts here share. It has no #! line, so it isn't run as a test itself.

# --- A user's project ---

# Moves into a new project that has added this package, and that's removed when the script ends.
# What `stet add` printed is in ../added.
enter_scratch_project() {
  package=$PWD
  scratch=$(mktemp -d)
  trap 'rm -rf "$scratch"' EXIT
  stet new "$scratch/user" tool empty
  cd "$scratch/user"
  stet add "$package" lists/pinlist > ../added 2>&1 || { cat ../added; exit 1; }
  cat ../added
}

# --- How a call's work grows ---
#
# That goes by the count that `stet eval` keeps. Unlike a timing, it doesn't depend on how busy the
# machine is. A script sets `module` and `rounds`, and defines `program`. That prints a Stet function
# `measure(rounds)`, which builds a list from $items and $pins, and makes $call in each round.

# Prints the work that a call takes in all the rounds, less that of building the list.
work() {
  items=$1 pins=$2 call=$3
  { program; echo "measure(each(0, $rounds))"; } |
    stet eval "$module" --cost --json | grep -o '"work":[0-9]*' | cut -d: -f2 | {
    read -r setup
    read -r total
    echo $((total - setup))
  }
}

# Expects a call to take at most `factor` times the work with this many items and pins as it does
# with 100 items and 16 pins.
check_growth() {
  factor=$1 items=$2 pins=$3 call=$4
  small=$(work 100 16 "$call")
  large=$(work "$items" "$pins" "$call")
  echo "$call: $small units of work, and then $large"
  [ "$small" -gt 0 ] && [ "$large" -le $((factor * small)) ]
}
