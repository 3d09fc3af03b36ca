# Builds one of the programs in tests/programs/, and runs it. They need real threads, which a .tests
# file never has, and the optimized code that `stet build` makes, since some of them time it.
set -e
scratch=$(mktemp -d)
trap 'rm -r "$scratch"' EXIT
stet build "tests/programs/$1.stet" -o "$scratch/program"
"$scratch/program"
