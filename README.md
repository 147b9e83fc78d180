# impact-survey

Shows what your next compiler would break. It builds and tests a collection of packages with an old and a new compiler, several at a time and within one disk allowance, and ranks the true regressions by how many other packages they block.

## Try it

    stet build
    tmp/main demo/packages.json --builder demo/stand-in --old cc-1 --new cc-2 --work tmp/work --disk 8M

The demo's builder is a stand-in that acts out demo/recipes, so it needs no compiler. Each run is logged on standard error, and the report goes to standard output. It begins like this, and demo/report.txt has all of it.

    13 packages: 3 regressions, 1 fix, 1 old failure, 4 blocked, 1 out of room, 1 flaky, 2 unchanged

    Regressions
      1. parser (build, blocks 3)
      2. getopts (build, blocks 1)
      3. floats (test, blocks 0)

    Regressions by error
      error: implicit declaration of 'gets'
        getopts (build, blocks 1)
        parser (build, blocks 3)

| A package is | If |
|-|-|
| a regression | it passed a stage (build or test) with the old compiler, and failed it every time with the new one |
| a fix | it did the reverse |
| an old failure | it failed the same stage with both |
| blocked | something that it depends on, directly or not, didn't build with both. The report names each such package |
| out of room | a run needed more disk than could be given |
| skipped | you gave `--skip` for it, and everything below it built with both |
| flaky | the compilers disagreed, but a repeat passed |
| unchanged | everything passed the first time |
| unfinished | the survey paused before it had a verdict |

The exit code is 1 if there's a regression, or else 3 if a package ran out of room, or else 0. A skip doesn't raise it. It's 4 if the survey paused, whatever it has found, and 2 if it was refused or couldn't go on.

| Option | Default | Meaning |
|-|-|-|
| `--jobs N` | 4 | How many runs go at once |
| `--room SIZE` | disk / jobs / 4 | The room that a run gets at first. It doubles each time that the run is exhausted |
| `--repeats N` | 2 | How many more times a failure is tried when the other compiler passed |
| `--timeout TIME` | 1h | How long a run may take before it counts as failed. Time for which the survey is suspended or held up isn't counted |
| `--runs N` | no limit | How many runs this command may start, counting repeats and exhausted runs. If the survey needs more, it pauses |
| `--skip NAME` | | Start no run of this package. It may be given several times |
| `--resume` | | Carry on the work folder's unfinished survey, or start one if there's none |
| `--restart` | | Discard whatever survey is there, and start afresh |

## Pausing and resuming
A survey records its progress in `impact-survey.tmp` inside the work folder, which stays until the full report has been written. The record doesn't count against the allowance. This pauses the demo after 12 runs:

    tmp/main demo/packages.json --builder demo/stand-in --old cc-1 --new cc-2 --work tmp/work --disk 8M --jobs 1 --runs 12

It exits with 4, and prints the report so far, which has one more part:

    13 packages: 2 regressions, 3 blocked, 1 unchanged, 7 unfinished
    ...
    Unfinished
      browser
      floats
      ...

This carries it on, and ends with the report in demo/report.txt:

    tmp/main demo/packages.json --builder demo/stand-in --old cc-1 --new cc-2 --work tmp/work --disk 8M --resume

The same goes for a survey that was stopped by Ctrl-C, a shutdown, a kill or trouble. That prints no report, but `--resume --runs 0` shows where it stands. With neither `--resume` nor `--restart`, an unfinished survey is refused. One in which no run has ended counts as none, except that `--resume` keeps any packages that it has skipped.

A run whose end was logged is never done again, and verdicts stand, even out of room. A run that the stop cut short is done again, as the same attempt, and what it wrote in its folders is gone. You may change `--disk`, `--jobs`, `--room`, `--runs` and `--skip`, and the list's rooms and order. Resuming is refused, and the survey is left as it was, if:

- `--old`, `--new`, `--builder`, `--repeats` or `--timeout` differs, or the packages or their dependencies do
- the work folder has moved, since builds record their paths
- the kept products are more than `--disk`
- products that are still needed are gone, or smaller than their build left them
- the record is damaged, other than by a kill

To halt a survey for a while, you can also suspend it, as by Ctrl-Z. Its builders go on until they have to wait for it, and that time doesn't count towards `--timeout`. On Linux the same goes for the `stet-exec` processes that track its runs, whose state it reads in /proc. A log that isn't being read, as under a pager, only delays the runs that are still to start.

## Skipping a package
If a package hangs the machine, or is known to be hopeless, give `--skip NAME` to a new survey or with `--resume`. No run of it is started, and that uses none of `--runs`. The report lists it after `Out of room`, with the stage that it had reached:

    Blocked
      png: by zlib (skipped)
      viewer: by zlib (skipped)

    Skipped
      core (test)
      docs (build)
      zlib (build, blocks 2)

If it hadn't built with both compilers, the packages above it are blocked. If it had, only its tests are skipped, which blocks nobody.

- **It's skipped once everything below it has built with both compilers.** If something there doesn't build, it's blocked instead. Until that's known, a report so far lists it as unfinished, and the next command has to name it again, or it may be run.
- **From then on the verdict stands,** like any other, whether or not later commands name it. Only `--restart` brings it back.
- **A name is refused,** with exit code 2, if it isn't in the list, or if its package already has a verdict other than blocked or skipped. The survey is left as it was.

## How errors are grouped
Each failure is reduced to one line, for the report and the log, and those with the same line are grouped.

- **The builder can name the error,** with a line that begins with `survey-error:`. The rest of the last such line is taken whole, and nothing is joined to it. One with only spaces after the colon is ignored. Naming an error changes no outcome, and a timeout still reads `timed out`.
- **Otherwise it's the first diagnostic:** a line that has `error:`, `error[`, `exception:`, `panic:`, `panicked at`, `undefined reference to` or `multiple definition of`, and no `warning:`. With any of the last three, it begins at those words. If it ends with a colon, the next line that isn't blank is joined to it. With no diagnostic, the error is the first line that mentions a failure, or else the last line. Source that a compiler quotes, as in `12 | puts("error: x");`, counts as neither a diagnostic nor a mention.
- **Paths and positions are removed,** as are a terminal's colors and links, and extra spaces. A path and its position become `<path>`, or are dropped if they begin the error and a colon and a space follow. That covers `src/a.c:12:5`, `a.cs(12,5): `, `A.java:[12,5]`, `A.hs:(12,1)-(14,20)`, `m.o:(.text+0x5)`, `Makefile:12: ` and `<stdin>:3:5: `. `line 12` becomes `line <n>`.

No rule can read every tool's output, so other forms may be grouped too finely or too coarsely. Under make, for one, all of Go's errors read `make: *** [<path>: all] Error 1`. A builder knows its tools, so this one names Go's first error, or the library that ld can't find:

    #!/bin/sh
    make -C "src/$2" "$1" > "$TMPDIR/log" 2>&1
    code=$?
    cat "$TMPDIR/log"
    error=$(grep -m 1 -E '\.go:[0-9]+:|cannot find -l' "$TMPDIR/log")
    printf '\nsurvey-error: %s\n' "$error"
    exit $code

## Your own packages
List them in any order. `dependencies` is optional, and so is `room`, which takes the place of `--room`.

    {"packages": [{"name": "core"}, {"name": "app", "dependencies": ["core"], "room": "2G"}]}

A builder is any program. It's started as `BUILDER STAGE PACKAGE DEPENDENCY...`, where STAGE is `build` or `test`, with these variables:

| Variable | Value |
|-|-|
| `SURVEY_COMPILER` | What you gave for `--old` or `--new` |
| `SURVEY_PRODUCTS` | An empty folder for a build to fill. Its tests get the same path. The products of each dependency, direct or not, are in `../NAME` |
| `SURVEY_SCRATCH`, `TMPDIR` | An empty folder that's removed after the run |
| `SURVEY_ROOM` | How many bytes those two folders may hold together |
| `SURVEY_ATTEMPT` | 1, and one more for each repeat of a failure |

It exits with 0 if the run passed and 75 if it ran out of room. 137 counts as 75 does, since that's what a shell exits with when its compiler is killed for memory. Any other code is a failure, whose error is taken from what it printed. A build that would otherwise pass has failed if it leaves a file or a link in place of its products folder, and its error is `products folder replaced`. What such a link points to is never touched.

Tests may add, change or remove anything in `SURVEY_PRODUCTS`, even the folder itself. Each run of them, and of a dependent, finds just what the build left: the same files, contents, modes, links and modification times. For that, the build's own folder is saved while tests run in a copy, and a package's runs wait until the tests of everything below it have ended. What's saved counts against the allowance at its full size, beside the run's room. If the two can never fit, the package is out of room at its test stage, which blocks nobody.

Builders run with your rights, so give yours a sandbox if you don't trust the packages.

## Limits
- **A compiler or builder that changed under the same name isn't noticed.** A resume only compares what you gave for `--old`, `--new` and `--builder`, so its report would mix runs from before and after the change. Use `--restart` after an upgrade.
- **A power cut can lose what the system hadn't yet written to the disk,** which on Linux is usually the last half minute. Neither the record nor the products are forced there. Runs that the record has lost are done again, though they were logged, and what they left in their folders is removed first. If the cut leaves the record damaged, or needed products gone or smaller, resuming is refused, and the whole survey is lost. Products that kept their size but lost their contents aren't noticed, and can get a package blamed. A kill or an orderly reboot loses none of this.
- **A long suspension can stop the survey,** if it lasts over 30 s and began just as a builder was starting. The survey then says `it's busy` and exits with 2. Nobody is blamed, and `--resume` carries on.
- **A timeout is only exact to a step,** which is 10 to 100 ms. Each hold-up can still count for up to two steps, and on a machine that's so busy that every step is late, a run that hangs gets several times its limit.
- **A builder that's signaled well before the survey has failed.** The survey waits up to a second for its own signal, as NOTES.md says.
- **A dependent can write in a dependency's folder.** Builders mustn't, but nothing checks. What one changes there stays for later runs, even if a stop cut it short, which can get another package blamed, and what it adds isn't counted against the allowance.
- **Only the side that failed is repeated,** and a failure with both compilers isn't. So tests that fail at random can be called a regression or an old failure. Of 400 packages whose tests failed half the time with either compiler, 30 were called regressions and 98 old failures. More `--repeats` make a false regression less likely.
- **A full disk is known by its words.** A run that fails and has printed "No space left on device" or "Disk quota exceeded" is exhausted, whatever its builder says. So a failing test that prints either on purpose, as by writing to /dev/full, is reported as out of room, and not as a regression.
- **When several packages don't fit, the first in turn is given up first.** It might have fitted once a hopeless one was given up and its dependencies removed, so the list's order can decide.
- **`--jobs` can decide a verdict on a tight disk.** Other packages' products can leave no room for a retry that would have fitted with `--jobs 1`. Use that, or give each package a `room` that's enough.
- **With the default room, one slow package can leave the other jobs idle,** however large the disk, since room is held for those that wait for it. A smaller `--room` lets others run.
- **A package that's waiting to be skipped keeps its dependencies' products on disk,** which can put others out of room. Give more `--disk`, or leave it out of a new survey's list.
- **Hard links and sparse files count at their full size,** for each name. Give more `--disk`, or have the builder use symbolic links and remove such files.
- **Very deep products are slow,** though other jobs go on meanwhile. A package with 2,200 nested folders takes seconds, and one with 10,000 takes minutes.
- **Whatever looks like a path is removed from an error,** since the text can't tell `parse/2` or `sun/misc/Unsafe` from one. So is a missing header's name. Errors that differ only in those share a group, unless the builder respells the name in its `survey-error:` line, as `parse_2` or `zlib_h`.
- **Some tools' errors group badly.** Bash puts a process's id in a crash's line, so each has its own group. Cargo's link failures all read ``linking with `cc` failed``, and a Go test's error is its name and time. Have the builder name the error.
- **A builder that sends its output through a filter can lose its error,** as with bash's `exec > >(sed …)`, since the filter is killed when the builder exits. Have it wait for the filter, or print a file as the builder above does.
- **A test's copy of the products has no extended attributes or ACLs.** Dependents get the build's own folder, which has them.

## What's proved
"Above" and "below" mean depending on, and depended on, directly or not. The schedule is the part of the program that decides what runs next. A job is one run, with the work on its folders before and after. A result is a pass or a failure, so a run that's exhausted has none. The record is the file that a resume reads.

**Verdicts**
- A package is only called a regression if it passed a stage with the old compiler, and failed it with the new one the first time and on every repeat. A package with those results is always called one. The same goes for fixes, in reverse.
- A package is only called unchanged or flaky if it passed both stages with both compilers.
- Each result is counted once, for the package, compiler and stage that its job ran.
- If a job has a result, it's the builder's own answer, except that a build fails if its products folder is found to be replaced. That's always looked for before a build passes.
- A package is only run, blamed or given up if everything below it built with both compilers, and has no test running or still to run. Every package above one that finished without building is called blocked, and no other is.
- A package is called unfinished just when it still needs a run, or is waiting to be skipped.

**The report**
- Each listed package has one finding, with its own name, verdict and error.
- A package that finished without building, and wasn't blocked itself, blocks each package above it, counted once. Just those name it as a cause. No other package blocks any.
- Each finding is in exactly one part of the report, which is the one for its verdict. Where a part is grouped, findings share a group just when they have the same error line. The ranking has each regression once, by its count and then by name.
- The exit code that's chosen for a report is 4 just when a package is unfinished. Otherwise it's 1 just when there's a regression, and 0 just when there's neither that nor a package out of room.

These stop at the lists that are printed. Turning them into text is only tested.

**Ending**
- Whatever the runs' outcomes and their order, a survey takes only finitely many steps: starting a job, taking in its end, postponing, giving up or skipping a package, or removing products. Choosing the next step always returns, and never panics.
- The survey only waits while a job that it has handed out is still out. Unless it's stopped, it only ends when every package has finished, or when it has started all the runs that `--runs` allows and they have ended. It never starts more.

That a job which is handed out comes back is only tested, as is the queue that carries it.

**Room**
- In the schedule's accounts, the rooms of running jobs, the kept products and the saved copies never add up to more than the allowance. A resumed schedule begins by counting the kept products. A test's saved copy counts at the full size of its products, and a job's room has space for the products that it starts with.
- A result only counts if the run's two folders were measured after it, and fitted in its room together. Products then count at the size that was measured after their build passed.
- A job only ends once its scratch folder has been removed, and the products of a build that didn't pass.
- A run that's reported as exhausted changes no package's results, and its next try has more room. A package is only given up when nothing is running, and what's free beside any saved copy is no more than it has already run out with, or is less than its products.

**Products**
- A package's two product folders are removed once it and all above it have finished, before another job is handed out, and not sooner. So nothing below a running job is removed. No two packages have the same name, which is checked as each is added.
- A test only starts once its own products have been set aside and a copy has been made in their place. However it turns out, its job only ends once that place has been cleared, and the saved folder moved back.
- Otherwise a job removes only its own scratch, or its own build if that didn't pass.
- The survey's whole folder is only removed in three cases: at the start of a `--restart`, when no run is found in the record, and once the full report has been written. One run is enough to keep it, whatever skips the record has too. A survey that ends with its full report has removed it.

**Resuming**
- A run's end is written to the record, with its own package, compiler, room and outcome, before it's logged or the schedule takes it in. A package that's given up or skipped is recorded before the next step.
- Replaying a recorded result counts it once, for its own package and compiler, and never changes a package that has finished. The products that are kept are just those of builds that passed and are still needed.
- A survey is only carried on for `--resume`, if the terms in its record are those of the command, and its kept products fit in the allowance. A resume that's refused for one of those, or for lost products, hasn't begun to remove anything or to change the record.
- Before a resumed survey runs anything, every package's scratch has been removed, and its products have been recovered if they're still needed, and otherwise all of its folders have been removed, including any that was set aside for a test. That covers every build that the record has lost.

Reading the record is only tested: that each of its events is found, that every line is replayed for the right package, and the sizes that it gives for kept products and for rooms that ran out. The rules above on resuming, room and removing the survey's folder rely on that.

**Skipping**
- No job is handed out for a package that the command names with `--skip`, and the schedule skips no other. A name that isn't listed is refused, and so is one whose package has a verdict other than blocked or skipped.
- A package is only skipped once everything below it has built with both compilers, and the survey doesn't pause while a named package is ready to be skipped. Its stage is `test` just when it had built with both.
- Skipping a package uses no run, and at that moment changes no other package's results or verdict, except to block those above it if it hadn't built.

The proofs of room, products and resuming stop at the calls that measure, move, copy and remove a folder. They show which calls are made, on whose folders and in what order, and that a folder only counts as removed if its removal succeeded. What those calls do to the disk is only tested.

## What's only tested
- That a survey which is stopped or killed at any moment, and resumed, ends with the report of an unbroken one. Kills are simulated at samples of its file operations, and sent for real. With one job, the schedule does just the same runs on any allowance.
- That with enough disk, a whole survey with skips gives every package that isn't skipped or blocked the verdict that it would have had without them.
- That a survey's terms are taken from its options, list and work folder. That the record reads back as it was written, that damage to it is noticed, and that lost products are. That recovered products are as their build left them, with their modes.
- That a report so far never has a verdict that changes later, and that a run counts for nothing if its builder got the survey's signal too.
- That each package, compiler and area has a folder of its own, which is the one that the builder is told of, even on a disk that ignores case. That a measurement is the sum of its files, that a removal frees just that, and that no link is followed.
- That a test's copy, and the folder that's put back, have just what the build left, with its modes, links and times.
- That jobs and their results pass unchanged between tasks, that the tasks never wait for each other forever, and that a builder that hangs is stopped.
- That a timeout leaves out the time for which the survey is suspended, that a run which hangs still times out, and that an unread log changes no outcome and loses no line.
- That a resume finds nothing else of the runs that the record has lost, and that deeply nested products are kept exactly and hold up no other job.
- That a full disk or a disk quota is noticed in a run's output, and that a run which is seen to be over its room is stopped.
- That the room doubles, and that running jobs side by side never starves packages that would have fitted one at a time in the rooms that they asked for.
- Reading the options and the list, picking out or naming an error's line and removing its paths, and printing the report.
- All else that touches processes and files, with simulated faults and with real builders. Measuring, copying and removing what a build has locked is only tested on a simulated disk.

## What's checked at run time
- A builder's use of disk is measured while it runs, about once a second, and again when it ends. One that's over its room is stopped and counted as exhausted. That isn't a quota: a builder can be over its room between two measurements, what's in a folder that it has made unreadable is only seen when it ends, and what it writes outside its two folders isn't seen at all.
- The schedule only takes in the end of a job that's running, and whose products fit in its room.
