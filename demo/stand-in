#!/bin/sh
# A stand-in builder. It compiles nothing, and acts out the recipes in the file `recipes` beside it.
# Like a real build, it writes products and can't go on without its dependencies' products.
set -eu

stage=$1
package=$2
shift 2

for dependency in "$@"; do
  if [ ! -f "$SURVEY_PRODUCTS/../$dependency/library" ]; then
    echo "error: the products of $dependency are missing"
    exit 1
  fi
done

if [ "$stage" = test ] && [ ! -f "$SURVEY_PRODUCTS/library" ]; then
  echo "error: there's nothing to test"
  exit 1
fi

echo "$stage $package with $SURVEY_COMPILER"
while read -r for_package for_compiler for_stage action detail; do
  [ "$for_package" = "$package" ] && [ "$for_stage" = "$stage" ] || continue
  [ "$for_compiler" = "$SURVEY_COMPILER" ] || [ "$for_compiler" = any ] || continue
  case $action in
    fails) echo "$detail"; exit 1 ;;
    fails-once) [ "$SURVEY_ATTEMPT" -gt 1 ] || { echo "$detail"; exit 1; } ;;
    needs) [ "$SURVEY_ROOM" -ge "$detail" ] || exit 75 ;;
    sleeps) sleep "$detail" ;;
    *) echo "error: no such action: $action"; exit 1 ;;
  esac
done < "$(dirname "$0")/recipes"

if [ "$stage" = build ]; then
  [ "$SURVEY_ROOM" -ge 65536 ] || exit 75
  head -c 65536 /dev/zero > "$SURVEY_PRODUCTS/library"
fi
