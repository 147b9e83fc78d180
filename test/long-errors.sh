#!/bin/sh
# Gives the built program the longest error there can be: two lines of nearly 64 KiB that are joined.
# Each is made of one piece that could begin a path or a position, which mustn't be scanned again
# from every repeat. The builder then names one such line as its error.
set -eu

echo '{"packages": [{"name": "a"}]}' > packages.json
cat > builder <<'END'
#!/bin/sh
[ "$SURVEY_COMPILER" = old ] || { cat output; exit 1; }
END
chmod +x builder

for piece in '1:' 'a:1:' 'a(1,' 'a:[1,' 'a:(1,1)-' 'a:(a+0x1' '<a ' '<a>:1' '`/a ' "'/a: " '/a:' '/a=b'; do
  line=$(yes "$piece" | tr -d '\n' | head -c 65000)
  printf 'error: %s:\n%s the end\n' "$line" "$line" > joined
  printf 'survey-error: error: %s the end\n' "$line" > named
  for form in joined named; do
    cp "$form" output
    code=0
    timeout -s KILL 10 "$PROGRAM" packages.json --builder ./builder --old old --new new \
      --work work --disk 1M --repeats 9 > report 2> log || code=$?
    [ "$code" = 1 ] || { echo "$piece: expected exit code 1 within 10 s, but got $code"; exit 1; }
    grep -q '^  error: .* the end$' report || { echo "$piece: the message is missing"; exit 1; }
  done
done
