#!/bin/sh
# Follows README.md from a new project to its first program's output, and then runs its second.
. tests/importers/project.sh
cd "$scratch"
ln -s "$package" divisor

# Takes a language and a number, and prints that block of README.md's code.
block() {
  awk -v fence="\`\`\`$1" -v number="$2" '
    $0 == "```" { is_inside = 0 }
    is_inside { print }
    $0 == fence && ++seen == number { is_inside = 1 }' "$package/README.md"
}

eval "$(block sh 1)"
block stet 1 > src/main.stet
eval "$(block sh 2)" > "$scratch/printed"
block text 1 | diff - "$scratch/printed"

# This one says what it prints in its comments.
block stet 2 > src/main.stet
stet run > "$scratch/printed"
sed -n 's|.*Console.print.*  // ||p' src/main.stet | diff - "$scratch/printed"
test -s "$scratch/printed"
