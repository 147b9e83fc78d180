# impact-survey

This program shows a compiler's maintainers what their next release would break. It builds and tests a collection of packages with an old and a new compiler, several at a time and within one disk allowance. It then ranks the true regressions by how many other packages they block.

## Try the demo
Build the program and run the demo from this folder. It only acts out the builds in demo/recipes, so it needs no compiler.

```sh
stet build
tmp/main demo/packages.json --builder demo/stand-in --old cc-1 --new cc-2 --work tmp/work --disk 8M
```

Each *run*, which is one build or test of one package with one compiler, is logged on standard error. The report then goes to standard output, and is the same as demo/report.txt.

## Your first survey
You need a list of your packages, and a *builder*, which is any program that does one run. This example asks what moving from C89 to C99 would break, and needs `cc`. First make two packages, and list them in any order:

```sh
mkdir -p tmp/first && cd tmp/first
echo 'int twice(int restrict) { return 2 * restrict; }' > core.c
echo 'int twice(int); int main(void) { return twice(0); }' > app.c
echo '{"packages": [{"name": "core"}, {"name": "app", "dependencies": ["core"]}]}' > packages.json
```

Then write the builder, and start the survey:

```sh
cat > builder <<'END'
#!/bin/sh
export LC_ALL=C
out=$SURVEY_PRODUCTS
case "$1 $2" in
  "build core") $SURVEY_COMPILER -c core.c -o "$out/core.o" ;;
  "build app") $SURVEY_COMPILER app.c "$out/../core/core.o" -o "$out/app" ;;
  "test app") "$out/app" ;;
esac
END
chmod +x builder
../main packages.json --builder ./builder --old "cc -std=c89" --new "cc -std=c99" --work work --disk 100M
```

C99 made `restrict` a keyword, so core no longer builds, and app can't be tried. The survey exits with 1, and with GCC its report is:

```text
2 packages: 1 regression, 1 blocked

Regressions
  1. core (build, blocks 1)

Regressions by error
  error: invalid use of 'restrict'
    core (build, blocks 1)

Blocked
  app: by core (regression)
```

### Writing a builder
The builder is started as `BUILDER STAGE PACKAGE DEPENDENCY...`, where STAGE is `build` or `test`. It runs with your rights, so give it a sandbox if you don't trust the packages. It gets these variables:

| Variable | Value |
|-|-|
| `SURVEY_COMPILER` | What you gave for `--old` or `--new` |
| `SURVEY_PRODUCTS` | An empty folder for a build to fill with its *products*. Its tests get the same path. The products of each dependency, direct or not, are in `../NAME` |
| `SURVEY_SCRATCH`, `TMPDIR` | An empty folder that's removed after the run |
| `SURVEY_ROOM` | The run's *room*, which is how many bytes those two folders may hold together |
| `SURVEY_ATTEMPT` | 1, and one more for each repeat of a failure |

It exits with 0 if the run passed, and with 75 if it needs more room. 137 counts as 75, since a shell exits with that when its compiler is killed for memory. Any other code is a failure, whose error is taken from what the builder printed.

Tests may change or remove their products, even the folder itself, because they work in a copy. The build's own folder is saved meanwhile, and counts against the allowance beside the test's room. Repeats and dependents find just what the build left, with the same contents, modes, links and modification times.

### Reading the report
Here and below, "depends on" means directly or not.

| A package is | If |
|-|-|
| a regression | it passed a stage with the old compiler, and failed it every time with the new one |
| a fix | it did the reverse |
| an old failure | it failed the same stage with both |
| blocked | something that it depends on didn't build with both. The report names each cause. Tests never block anything |
| out of room | a run needed more disk than could be given |
| skipped | you gave `--skip` for it, and it isn't blocked |
| flaky | the compilers disagreed, but a repeat passed |
| unchanged | everything passed the first time |
| unfinished | the survey paused before it had a verdict |

The exit code is 1 if there's a regression, or else 3 if a package ran out of room, or else 0. It's 4 if the survey paused, whatever it has found, and 2 if it was refused or couldn't go on.

### Options
Every survey needs the five options in the example. `--work` is the folder to build in, and `--disk` is the allowance that all runs and products share. These may be added:

| Option | Default | Meaning |
|-|-|-|
| `--jobs N` | 4 | How many runs go at once |
| `--room SIZE` | disk / jobs / 4 | A run's first room, which doubles each time that it runs out. A package can have its own in the list, as in `"room": "2G"` |
| `--repeats N` | 2 | How many more times a failure is tried when the other compiler passed |
| `--timeout TIME` | 1h | How long a run may take before it counts as failed |
| `--runs N` | no limit | How many runs this command may start, counting repeats and retries. If the survey needs more, it pauses |
| `--skip NAME` | | Start no run of this package. It may be given several times |
| `--resume` | | Carry on the work folder's unfinished survey, or start one if there's none |
| `--restart` | | Discard whatever survey is there, and start afresh |

## Pausing and resuming
A survey keeps a *record* of its progress in `impact-survey.tmp` inside the work folder, until the full report has been written. Back in the project's folder, the first of these commands pauses the demo and prints the report so far, and the second finishes it:

```sh
tmp/main demo/packages.json --builder demo/stand-in --old cc-1 --new cc-2 --work tmp/work --disk 8M --runs 12
tmp/main demo/packages.json --builder demo/stand-in --old cc-1 --new cc-2 --work tmp/work --disk 8M --resume
```

You can also resume after Ctrl-C, a shutdown, a kill or an error. Those print no report, but `--resume --runs 0` shows where the survey stands. If an unfinished survey has recorded a run, a command with neither `--resume` nor `--restart` is refused.

Verdicts stand, even out of room, and only the runs that were cut short are done again. You may change `--disk`, `--jobs`, `--room`, `--runs` and `--skip`, and the list's rooms and order. Resuming is refused, and the survey is left as it was, in these cases:

- `--old`, `--new`, `--builder`, `--repeats` or `--timeout` differs, or the packages or their dependencies do.
- The work folder has moved, since builds record their paths.
- The products that are still needed are more than `--disk`, or are gone, or have shrunk.
- The record is damaged, other than by a kill.

You can suspend a survey with Ctrl-Z, too. Its builders go on until they have to wait for it, and that time doesn't count towards `--timeout`. On Linux the same goes for the `stet-exec` processes that track its runs, whose state it reads in /proc. A log that isn't being read only delays the runs that are still to start.

## Skipping a package
If a package hangs the machine, or is known to be hopeless, give `--skip NAME` to a new survey or with `--resume`. That uses none of `--runs`. The report gives the stage that the package had reached, and if that's `build`, its dependents are blocked.

The skip takes effect once everything that the package depends on has built with both compilers. Until then the package is unfinished, and the next command has to name it again, or it may be run. After that it stays skipped, and only `--restart` brings it back. A name is refused if it isn't listed, or if its package already has a verdict other than blocked or skipped.

## How errors are grouped
Each failure is reduced to one line, usually its first diagnostic. Paths and positions are removed from that line, and failures with the same line are grouped. NOTES.md has the exact rules.

No rule can read every tool's output, so a builder can name the error itself, by printing a line that begins with `survey-error:`. That changes no outcome. This builder names Go's first error, or the library that ld can't find:

```sh
#!/bin/sh
make -C "src/$2" "$1" > "$TMPDIR/log" 2>&1
code=$?
cat "$TMPDIR/log"
error=$(grep -m 1 -E '\.go:[0-9]+:|cannot find -l' "$TMPDIR/log")
printf '\nsurvey-error: %s\n' "$error"
exit $code
```

## Limits

### Verdicts
- **Tests that fail at random can be called a regression or an old failure,** since only the side that failed is repeated, and a failure with both compilers isn't. More `--repeats` make a false regression less likely.
- **Nothing stops a builder from writing in a dependency's folder.** What it changes there stays, isn't counted against the allowance, and can get another package blamed.
- **A test's copy of the products has no extended attributes or ACLs.** Dependents get the build's own folder, which has them.

### Disk
- **A room isn't a quota.** A run is measured about once a second and when it ends, and one that's over its room is stopped and tried with more. It can be over between measurements. Folders that it has made unreadable are only counted when it ends, and what it writes outside its two folders never is.
- **A full disk is known by its words.** A run that fails and has printed "No space left on device" or "Disk quota exceeded" has run out of room, even if it printed that on purpose.
- **On a tight disk, `--jobs` and the list's order can decide what's out of room.** Other packages' products can leave no room for a retry, and when several packages don't fit, the first in turn is given up first. Use `--jobs 1`, or give each package a `room` that's enough.
- **A package that's waiting to be skipped keeps its dependencies' products on disk,** which can put others out of room.
- **Hard links and sparse files count at their full size,** for each name.

### Time
- **A timeout is only exact to a step,** which is 10 to 100 ms. Each hold-up can still count for up to two steps, and on a machine that's so busy that every step is late, a run that hangs gets several times its limit.
- **With the default room, one slow package can leave the other jobs idle,** since room is held for those that wait for it. A smaller `--room` lets others run.
- **Very deep products are slow,** though other jobs go on meanwhile. A package with 2,200 nested folders takes seconds, and one with 10,000 takes minutes.

### Stopping and resuming
- **A compiler or builder that changed under the same name isn't noticed,** so use `--restart` after an upgrade.
- **A power cut can lose what the system hadn't yet written to the disk,** which on Linux is usually the last half minute. Runs that the record has lost are done again, though they were logged. If the cut leaves the record damaged, or needed products gone or smaller, resuming is refused, and the whole survey is lost. Products that kept their size but lost their contents aren't noticed, and can get a package blamed. A kill or an orderly reboot loses none of this.
- **A long suspension can stop the survey,** if it lasts over 30 s and began just as a builder was starting. The survey then says `it's busy` and exits with 2. Nobody is blamed, and `--resume` carries on.
- **At a shutdown, a builder that's signaled well before the survey has failed.** The survey waits at most a second for its own signal.

### Errors
- **Whatever looks like a path is removed,** even `parse/2`, `sun/misc/Unsafe` or a missing header's name. To keep such errors apart, respell the name in a `survey-error:` line, as `parse_2` or `zlib_h`.
- **Some tools' errors group badly,** unless the builder names them. Each crash under bash has its own group, all of Cargo's link failures share one, as do all of Go's errors under make, and a Go test's error is its name and time.
- **A builder that sends its output through a filter can lose its error,** as with bash's `exec > >(sed …)`, since the filter is killed when the builder exits. Have it wait for the filter.

## What's proved
`stet prove` proves these for every list of packages, however the runs turn out and in whatever order they end.

**Verdicts**
- A package is called a regression just when it passed a stage with the old compiler, and failed it with the new one the first time and on every repeat. The same goes for fixes, in reverse. It's only called unchanged or flaky if it passed both stages with both compilers.
- Each pass or failure counts once, for its own package, compiler and stage. It's the builder's own answer, except that a build fails if it's found to have replaced its products folder.
- A package is only run, blamed or called out of room once everything that it depends on has built with both compilers and has no tests left to run. It's called blocked just when one of those has finished without building, and unfinished just when it still needs a run or is waiting to be skipped.

**The report**
- Each package is in exactly one part, which is the one for its verdict. Where a part is grouped, packages share a group just when they have the same error line.
- A package that finished without building, and wasn't blocked itself, is counted as blocking each package that depends on it, once. Just those name it as a cause. Regressions are ranked by that count, and then by name.
- The exit code that's chosen for a report follows the rule above.

**Ending**
- A survey can't go on starting runs forever, and never starts more than `--runs` allows. Unless it's stopped, it only leaves a package unfinished if it has used them all.

**Disk**
- As the survey counts them, the rooms in use and all kept and saved products never add up to more than `--disk`, even after a resume. Products count at the size that was measured after their build.
- A pass or a failure only counts if the run was measured afterwards, and fitted in its room.
- A run that's found to have run out of room counts against no package, and any next try has more. A package is only called out of room when nothing is running, and what's free beside its saved products is no more than it has run out with, or can't hold a test's copy.
- A package's products are removed once it and all its dependents have finished, before another run starts, and no sooner. A run's scratch is removed when it ends, and so is what a build made if it didn't pass.
- A test only starts in a copy of its products, and the build's own folder is put back before its result counts.

**Resuming and skipping**
- A run is recorded before it's logged or acted on, and a package that's skipped or out of room is recorded before the survey goes on. Taking in a recorded result counts it once, and changes no verdict that had been reached.
- A survey is only carried on for `--resume`, with the settings that it recorded, and if its kept products fit in `--disk`. A resume that's refused for one of those, or for lost products, has removed nothing and left the record alone.
- Before a resume runs anything, it removes every package's folders but the products that are still needed.
- A survey with a run in its record is only discarded by `--restart`, or once its full report has been written.
- A package that you name with `--skip` is never run, and the command skips no other. Skips take effect, and names are refused, as described above. At that moment a skip changes no other verdict, except to block dependents.

## What's only tested
The proofs stop where the program reads or writes text, files and processes, and the rules above rely on those parts. `stet test --scripts` tests them, with simulated faults and with real builders.

- **Text.** Reading the options and the list, picking an error's line, removing its paths, noticing a full disk's words and printing the report are only tested.
- **Folders.** The proofs show which folders are measured, moved, copied and removed, and in what order. Tests show that each package has its own, that sizes are right, that copies and restored products are exact, however deep, and that no link is followed. Folders that a build has locked are only tested on a simulated disk.
- **Runs.** Tests show that each run's result comes back unchanged, that runs never wait for each other forever, and that one which hangs or outgrows its room is stopped. They also show that no package is blamed for a suspension, an unread log or a shutdown.
- **Room.** Tests show that rooms double, and that running side by side starves no packages that would have fitted one at a time in the rooms that they asked for.
- **Resuming.** Tests show that the record has the command's settings and reads back as it was written, and that damage and lost products are noticed. A survey that's killed and resumed ends with the report of an unbroken one, and no verdict in a report so far changes later.
- **Skipping.** With enough disk, every package that isn't skipped or blocked ends with the verdict that it would have had without skips.

Two more rules are checked each time as the program runs: no two packages have the same name, and a result is only taken from a run that was going, and whose products fit in its room.
