# Helpers for the scripts that use the package from another project, in a scratch folder. A script
# reads this with `.`, from the package's top.
set -e
package=$PWD
scratch=$(mktemp -d)
trap 'rm -rf "$scratch"' EXIT

# Takes a name and a kind, such as `tool`. Starts that project, goes into it and adds the package.
start_project() {
  cd "$scratch"
  stet new "$1" "$2" empty > /dev/null
  cd "$1"
  stet add "$package" you/divisor
}

# Takes the name of a program in this folder and a type. Prints the program as a user would write
# it, with that type as its `Value`.
program_for() {
  drop_other_import=
  if [ "$2" = U128 ]; then
    echo "import u128 { U128 }"
    drop_other_import='/^import u128$/d'
  fi

  sed -e "$drop_other_import" -e "s|^import divisor|import you/divisor|" \
    -e "s/^type Value = .*/type Value = $2/" "$package/tests/importers/$1.stet"
}
