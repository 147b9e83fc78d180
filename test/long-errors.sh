#!/bin/sh
# Gives the built program the longest error there can be: two lines of nearly 64 KiB that are joined.
# Each is made of one piece that could begin a path or a position, which mustn't be scanned again
# from every repeat. The builder then names one such line as its error.
set -eu
. "$(dirname "$0")/helpers.sh"

list_packages '{"name": "a"}'
cat > builder <<'END'
#!/bin/sh
[ "$SURVEY_COMPILER" = old ] || { cat output; exit 1; }
END
chmod +x builder

for piece in '1:' 'a:1:' 'a(1,' 'a:[1,' 'a:(1,1)-' 'a:(a+0x1' '<a ' '<a>:1' '`/a ' "'/a: " '/a:' '/a=b'; do
  line=$(yes "$piece" | tr -d '\n' | head -c 65000)
  printf 'error: %s:\n%s the end\n' "$line" "$line" > joined
  printf 'survey-error: error: %s the end\n' "$line" > named
  for form in joined named; do
    case_name="$piece, $form"
    cp "$form" output
    survey_within 10 packages.json --builder ./builder --old old --new new \
      --work work --disk 1M --repeats 9
    expect_code 1
    grep -q '^  error: .* the end$' report || fail "the message is missing"
  done
done
