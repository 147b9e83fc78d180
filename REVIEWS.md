# Reviews

## 2027-01-07, at 8d27565
Tried, with the built program, and found right:
- 400 random collections, resumed again and again with new skips, list orders, `--jobs` and `--runs`, and stopped by SIGKILL, SIGTERM or SIGINT, against a separate model of the verdicts.
- Builders' children after a kill, products with odd names, modes, times, links and pipes, a test that swaps its folder for a link, a linked work folder, a piped list, huge options and odd names to skip.
- 10,000 packages, in a chain and under one package, with one, half or all of them skipped. None took over 30 s.

No real power cut was tried, and everything ran as root. Below, `survey` stands for `tmp/main p.json --builder ./b --old o --new n --work w --disk 1M`, and `b` is a shell script.

### Bugs
**1. A resume breaks if the record has lost its end and the stop came during a test.** That's what a package that hangs the machine can leave.

    {"packages": [{"name": "first"}, {"name": "core"}, {"name": "app", "dependencies": ["core"]}]}

    [ $1.$2 = build.core ] && yes | head -c 200000 > $SURVEY_PRODUCTS/lib
    if [ $1.$2.$SURVEY_COMPILER = test.core.n ] && [ ! -e go ]; then touch hung; sleep 60; fi
    if [ $1.$2 = build.app ]; then grep -q y $SURVEY_PRODUCTS/../core/lib || { echo "error: bad library"; exit 1; }; fi
    exit 0

Run `survey --jobs 1`, and `kill -9` it once `hung` is there. Then `touch go`, cut `w/impact-survey.tmp/record` to its first 5 lines, which loses all of core's runs, and run `survey --jobs 1 --resume`.

It should end with `3 unchanged`, since README.md and NOTES.md both say that runs which the record lost are done again. It builds core again, and then stops with 2 and no report: `"w/impact-survey.tmp/saved/new/core": the folder isn't empty`. A second resume goes on with the lost build's files, and not those of the build that it just did. If they're whole, it ends well. But the same power cut can spoil `saved/new/core/lib`:
- If that was emptied before the first resume, the second is refused (`the products of core are gone, or smaller`), and **the whole survey is lost**, though core had just been built afresh.
- If it was filled with 200,000 zeros, **app is reported as a regression**, with `error: bad library`.

The lost build's files also go uncounted, against rule 4. With an unrelated package for app, `--resume --skip core --room 1M` gave it the whole 1M while those 200,000 bytes were still on disk.

**2. Suspending the survey makes healthy packages fail.** The list has `a`, and `app` which depends on it. The builder is `sleep 1; seq 100000`. Run `survey --timeout 3s`, press Ctrl-Z (SIGTSTP) within a second, and continue it 5 s later. With the default timeout, that's a Ctrl-Z of an hour.

It should report `2 unchanged`, as it does if the builder prints nothing. The runs need a second, and only the survey held them up. It reports `a` as an old failure, `timed out`, and `app` as blocked, and exits with 0. So neither is ever compared, a regression in either would be missed, and nothing warns of it.

**3. Errors about different symbols share a group, if a symbol looks like a path.** Each pair below is printed by two packages that fail with the new compiler. By rule 9 each should make two groups, and each made one, which no longer names the symbol. README.md allows that "other forms" may be grouped too coarsely, but rule 9 has no exception.

| One package | The other | Their group |
|-|-|-|
| `error: undefined function parse/2` | `error: undefined function render/1` | `error: undefined function <path>` |
| `java.lang.NoClassDefFoundError: javax/xml/bind/JAXBException` | `java.lang.NoClassDefFoundError: sun/misc/Unsafe` | `java.lang.NoClassDefFoundError: <path>` |
| `./a.go:3:2: error: undefined: cfg.h` | `./a.go:3:2: error: undefined: img.c` | `error: undefined: <path>` |

### For the owner to decide
These follow README.md or NOTES.md, but could hurt a user. Each was seen.
- **A package that's waiting to be skipped keeps its dependencies' products on disk.** Twelve libraries of 100,000 bytes are all unchanged with `--room 100K`. Add `world`, which depends on them all, and `--skip world`: two run out of room and the exit code is 3, for products that no run will use.
- **A skip can be forgotten.** After `--skip app --runs 1` pauses with app's dependency unbuilt, a plain `--resume` runs app, which may be the one that hangs the machine. The report so far doesn't say that the skip is still to come.
- **A power cut can cost the whole survey,** and the ticket expects a hung machine. Zeros after the record's last line get it refused as damaged. So does one emptied product, as lost, even with `--skip` for that very package.
- **Naming a package that has finished refuses the whole resume.** So a script with a fixed list of skips can't carry on a survey that began without them.
- **A package that removes a dependency's file gets another blamed.** a's test removed core's library, and b was reported as a regression.
- **A builder or compiler that changes between resumes** under the same name gave a false regression.
- **Tests that fail half the time with either compiler** made 28 of 400 packages regressions, and 100 old failures.
- **A failing test that prints "No space left on device"** was reported as out of room, which hid its regression.
- **A test that needs an extended attribute** of its products, and **a builder that alone gets SIGTERM,** were both called old failures.
- **Different missing headers are one error,** `fatal error: <path>: No such file or directory`, as for `zlib.h` and `openssl/ssl.h`.

README.md also says that the list's order can decide which package is given up. One try, in both orders, didn't show that.

## 2027-01-07, at 36ed494
The code is the same as above, so those three bugs stand. This review looked elsewhere. Tried, with the built program, and found right:
- 600 random collections on a tight disk. With one job, pausing every few runs always gave the unbroken report. With `room`s that were enough, four jobs starved nothing that one job had fitted.
- Real failures from gcc, ld, cargo, Go and Python, in pairs. None was split by its paths or positions. 3,000 outputs of random bytes gave the same report after a resume.
- Locked folders, files and pipes on a real disk, with and without pauses. That was still as root, but with no capabilities, so that modes applied.
- 1,000 jobs, `nohup`, a builder's own daemon beside other jobs, endless output, products of 100,000 files, and broken or odd lists.
- 40,000 packages with random dependencies and a pause, which took 91 s in all.

No real full disk or power cut was tried. `survey` and `b` are as above.

### Bugs
**1. One package with deeply nested products freezes the whole survey for minutes, and gets healthy packages blamed.**

    {"packages": [{"name": "deep"}, {"name": "a"}, {"name": "app", "dependencies": ["a"]}]}

    [ $1.$2 = build.deep ] && cd $SURVEY_PRODUCTS && mkdir -p $(yes confdir3 | head -600 | tr '\n' /)
    [ $2 = a ] && sleep 3 && seq 100000
    exit 0

Run `survey --timeout 10s`. Those are just 600 empty folders, as a check of the longest path may leave in a build tree. It should report `3 unchanged` in seconds, as it does in 6 s with 400 folders. No run needs more than 3 s, and test/processes.sh shows that long paths are meant to work.

It took 198 s, and exited with 0 and `1 old failure, 1 blocked, 1 flaky`. `a` had `timed out` with both compilers, so neither it nor app was compared. deep was flaky, since a test of it that exits at once had `timed out` too.

The freeze comes after deep's builds, and grows fast once the paths pass about 4,096 bytes. With deep alone and the default timeout:

| Nested folders | The survey took |
|-|-|
| 470 named `confdir3` | 3 s |
| 600 | 100 s |
| 1,000 | over 400 s, when I killed it |
| 2,000 named `d` | 11 s |
| 2,200 | over 400 s, when I killed it |

`du` and `rm -r` each take under a second on the last. SIGTERM doesn't end the freeze: with 5,000 named `d`, the survey went on for 10 more minutes, and then ended with `stopped: the grace period after a signal ran out`. `kill -9` and then `--resume --skip deep` does get past it. I only saw the wrong verdicts with a short timeout.

**2. A log that isn't being read makes healthy packages fail,** as when it's piped to a pager that's left waiting. It's another way to the harm of the earlier review's bug 2, with no signal.

List `a`, then `app` which depends on it, and then 100 packages with names of 200 letters, so that the log soon fills a pipe. The builder is `[ $2 = a ] && { sleep 2; seq 100000; }; exit 0`. Run:

    survey --room 1K --timeout 4s 2>&1 > report | (sleep 8; cat > /dev/null)

It should report `102 unchanged`, as it does with `2> /dev/null`, since a's runs need 2 s. It reported `a` as an old failure, `timed out`, and app as blocked.

### For the owner to decide
These follow README.md or NOTES.md, but could hurt a user. Each was seen.
- **`--jobs` can decide a verdict.** List core, app which depends on it, and other. Each build leaves 300K, and each test uses 100K of scratch. With `--disk 1800K`, all are unchanged with `--jobs 1`, but with the default of 4, app is out of room at its tests, 10 times in 10. README.md only promises otherwise where the first rooms were enough. It happened in 5 of 300 random collections that needed retries.
- **With the default room, one slow package can leave the other jobs idle,** however large the disk. While a package with 8 dependents built, none of 20 unrelated ones ran, with `--disk 1T`. So a package that hangs can hold up everything for its whole timeout. Eight separate chains took 18 s with `--jobs 8`, and 10 s with `--room 1M` too.
- **Hard links and sparse files count at their full size.** A 3 MB program with 140 more names was out of room at its tests with `--disk 1G`. So was a test that made an empty sparse file of 8G, which hid its regression.
- **"Disk quota exceeded" is held against the package.** A build that failed with those words under the new compiler was a regression. Only "No space left on device" counts as exhausted.
- **A builder that sends its output through a filter can lose its error,** since the filter is killed as the builder exits. With `exec > >(sed 's/^/> /') 2>&1` in bash, 9 of 100 packages with one gcc error were grouped as `exit code 1`. With `tee`, none was.
- **The same crash under a bash builder makes a group for each package,** since the error has the process's id: `line <n>: 30755 Aborted <path>`.
- **Cargo's link failures are all one error,** ``error: linking with `cc` failed: exit status: 1``, whichever symbol is missing. A Go test's error is its name and time, as in `--- FAIL: TestA (0.00s)`, and not its message.
