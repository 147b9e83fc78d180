# Reviews

## 2027-01-07, at 8d27565
Tried, with the built program, and found right:
- 400 random collections, resumed again and again with new skips, list orders, `--jobs` and `--runs`, and stopped by SIGKILL, SIGTERM or SIGINT, against a separate model of the verdicts.
- Builders' children after a kill, products with odd names, modes, times, links and pipes, a test that swaps its folder for a link, a linked work folder, a piped list, huge options and odd names to skip.
- 10,000 packages, in a chain and under one package, with one, half or all of them skipped. None took over 30 s.

No real power cut was tried, and everything ran as root. Below, `survey` stands for `tmp/main p.json --builder ./b --old o --new n --work w --disk 1M`, and `b` is a shell script.

### Bugs
**1. A resume breaks if the record has lost its end and the stop came during a test.** That's what a package that hangs the machine can leave.

    {"packages": [{"name": "first"}, {"name": "core"}, {"name": "app", "dependencies": ["core"]}]}

    [ $1.$2 = build.core ] && yes | head -c 200000 > $SURVEY_PRODUCTS/lib
    if [ $1.$2.$SURVEY_COMPILER = test.core.n ] && [ ! -e go ]; then touch hung; sleep 60; fi
    if [ $1.$2 = build.app ]; then grep -q y $SURVEY_PRODUCTS/../core/lib || { echo "error: bad library"; exit 1; }; fi
    exit 0

Run `survey --jobs 1`, and `kill -9` it once `hung` is there. Then `touch go`, cut `w/impact-survey.tmp/record` to its first 5 lines, which loses all of core's runs, and run `survey --jobs 1 --resume`.

It should end with `3 unchanged`, since README.md and NOTES.md both say that runs which the record lost are done again. It builds core again, and then stops with 2 and no report: `"w/impact-survey.tmp/saved/new/core": the folder isn't empty`. A second resume goes on with the lost build's files, and not those of the build that it just did. If they're whole, it ends well. But the same power cut can spoil `saved/new/core/lib`:
- If that was emptied before the first resume, the second is refused (`the products of core are gone, or smaller`), and **the whole survey is lost**, though core had just been built afresh.
- If it was filled with 200,000 zeros, **app is reported as a regression**, with `error: bad library`.

The lost build's files also go uncounted, against rule 4. With an unrelated package for app, `--resume --skip core --room 1M` gave it the whole 1M while those 200,000 bytes were still on disk.

**2. Suspending the survey makes healthy packages fail.** The list has `a`, and `app` which depends on it. The builder is `sleep 1; seq 100000`. Run `survey --timeout 3s`, press Ctrl-Z (SIGTSTP) within a second, and continue it 5 s later. With the default timeout, that's a Ctrl-Z of an hour.

It should report `2 unchanged`, as it does if the builder prints nothing. The runs need a second, and only the survey held them up. It reports `a` as an old failure, `timed out`, and `app` as blocked, and exits with 0. So neither is ever compared, a regression in either would be missed, and nothing warns of it.

**3. Errors about different symbols share a group, if a symbol looks like a path.** Each pair below is printed by two packages that fail with the new compiler. By rule 9 each should make two groups, and each made one, which no longer names the symbol. README.md allows that "other forms" may be grouped too coarsely, but rule 9 has no exception.

| One package | The other | Their group |
|-|-|-|
| `error: undefined function parse/2` | `error: undefined function render/1` | `error: undefined function <path>` |
| `java.lang.NoClassDefFoundError: javax/xml/bind/JAXBException` | `java.lang.NoClassDefFoundError: sun/misc/Unsafe` | `java.lang.NoClassDefFoundError: <path>` |
| `./a.go:3:2: error: undefined: cfg.h` | `./a.go:3:2: error: undefined: img.c` | `error: undefined: <path>` |

### For the owner to decide
These follow README.md or NOTES.md, but could hurt a user. Each was seen.
- **A package that's waiting to be skipped keeps its dependencies' products on disk.** Twelve libraries of 100,000 bytes are all unchanged with `--room 100K`. Add `world`, which depends on them all, and `--skip world`: two run out of room and the exit code is 3, for products that no run will use.
- **A skip can be forgotten.** After `--skip app --runs 1` pauses with app's dependency unbuilt, a plain `--resume` runs app, which may be the one that hangs the machine. The report so far doesn't say that the skip is still to come.
- **A power cut can cost the whole survey,** and the ticket expects a hung machine. Zeros after the record's last line get it refused as damaged. So does one emptied product, as lost, even with `--skip` for that very package.
- **Naming a package that has finished refuses the whole resume.** So a script with a fixed list of skips can't carry on a survey that began without them.
- **A package that removes a dependency's file gets another blamed.** a's test removed core's library, and b was reported as a regression.
- **A builder or compiler that changes between resumes** under the same name gave a false regression.
- **Tests that fail half the time with either compiler** made 28 of 400 packages regressions, and 100 old failures.
- **A failing test that prints "No space left on device"** was reported as out of room, which hid its regression.
- **A test that needs an extended attribute** of its products, and **a builder that alone gets SIGTERM,** were both called old failures.
- **Different missing headers are one error,** `fatal error: <path>: No such file or directory`, as for `zlib.h` and `openssl/ssl.h`.

README.md also says that the list's order can decide which package is given up. One try, in both orders, didn't show that.
