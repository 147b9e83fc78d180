#!/bin/sh
# Surveys 2,000 packages under an allowance that holds only a small share of their products.
set -eu
. "$(dirname "$0")/helpers.sh"

list_binary_tree 2000

# Each run needs the products of everything below its package. Now and then one weighs the disk.
cat > builder <<'END'
#!/bin/sh
n=${2#p}
below=$((n / 2))
while [ "$below" -gt 0 ]; do
  [ -f "$SURVEY_PRODUCTS/../p$below/out" ] || { echo "error: p$below is missing"; exit 1; }
  below=$((below / 2))
done
[ $((n % 50)) != 0 ] || cat work/*/products/*/*/out 2> /dev/null | wc -c >> weights
case "$1 $2 $SURVEY_COMPILER" in
  "build p40 new" | "build p300 new") echo "src/$2.c:$n: error: no"; exit 1 ;;
  build*) [ "$SURVEY_ROOM" -ge 1000 ] || exit 75; printf '%1000s' '' > "$SURVEY_PRODUCTS/out" ;;
esac
END
chmod +x builder
flags="packages.json --builder ./builder --old old --new new --work work"
flags="$flags --disk 60000 --room 1000 --jobs 8"

survey $flags
cat > expected <<'END'
2,000 packages: 2 regressions, 68 blocked, 1,930 unchanged

Regressions
  1. p40 (build, blocks 62)
  2. p300 (build, blocks 6)

Regressions by error
  error: no
END
head -n 8 report | diff expected -
expect_code 1
heaviest=$(sort -n weights | tail -n 1)
[ "$heaviest" -le 60000 ] || fail "the products took $heaviest bytes"

# With every package from p16 on skipped, only p1 to p15 are run.
skips=$(awk 'BEGIN { for (n = 16; n <= 2000; n++) print "--skip p" n }')
survey $flags --runs 60 $skips
expect_code 0
head -n 1 report | grep -x "2,000 packages: 1,969 blocked, 16 skipped, 15 unchanged"
