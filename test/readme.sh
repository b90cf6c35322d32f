#!/bin/sh
# Builds README.md's first example as a user would, and launches it. Its other examples are checked.
set -eu

package=$(pwd)
app=$(mktemp -d)
trap 'rm -rf "$app"' EXIT

# Prints one of README.md's blocks, by its language and its place among those.
block() {
  awk -v fence='```'"$1" -v wanted="$2" '
    $0 == "```" { is_inside = 0 }
    is_inside { print }
    $0 == fence && ++count == wanted { is_inside = 1 }
  ' "$package/README.md"
}

cd "$app"
cp "$package/package.stet" .
stet add "$package" toys/keypet
block stet 1 > main.stet
block stet 2 > limit.stet
block stet 3 > bedtime.stet
stet check limit.stet
stet check bedtime.stet
stet build main.stet --dev -o pet

# The page leaves out the screen's blank rows, and the spaces at the ends of the others.
block text 1 | sed '/^$/d' > expected
./pet feed | sed 's/ *$//; /^$/d' | diff expected -

# The next launch finds the same egg, which is older now.
sleep 1
./pet > /dev/null
age=$(od -A n -t u1 -j 4 -N 1 pet.save)
if [ "$age" -eq 0 ]; then
  echo "the second launch didn't keep the pet"
  exit 1
fi
