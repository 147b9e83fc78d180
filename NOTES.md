# Notes

## Open questions
None.

## Rules that must always hold
1. A package is only called a regression if it passed a stage with the old compiler, and failed that same stage again and again with the new one without ever passing it.
2. A package is never blamed for a dependency that wouldn't build.
3. Build products stay on disk while an unfinished package needs them.
4. The rooms that builders are given, the saved copies and all kept products, including those from before a stop, never add up to more than the disk allowance.
5. Running out of room is never held against a package. It's tried again with more, and only given up when there's no more to give.
6. Every survey that isn't paused or stopped ends. Each report, full or so far, has each package in exactly one part, and only an unfinished package gets another verdict later.
7. Regressions are ranked by how many other packages they block. Each of those is counted once, even if something else blocks it too.
8. Two failures are in the same group if their error lines differ only in paths and positions, in the forms under "Errors" below, and in different groups if the lines have different symbols or messages. Whatever looks like a path counts as one, even `parse/2` or a missing header's name.
9. Whatever a package's tests do to their products, its dependents and its repeats see just what its build made.
10. However often a survey is stopped or killed, and at whatever moment, resuming it with the same skips ends with the report that it would have given unbroken, so long as its runs turn out the same and the disk is enough.
11. A run whose end was logged is never done again, unless the record has lost it, as in a power cut. A run that was lost, or that a stop cut short, counts for nothing, and nothing that it left in its folders is seen by a later run or stays on disk uncounted.
12. A survey with a recorded run is only discarded by `--restart`, or once its full report is written. A refusal runs nothing, prints no report, and leaves the unfinished survey as resumable as it was.
13. A command never starts a run of a package that it was told to skip. So long as the disk is enough, that changes the verdict of no other package, except those that depend on it.
14. No run times out because the survey held it up. An unread log may delay the survey, but changes no outcome and loses no line.

## Other rules

### The list and the options
- The list is refused if it has an unknown key, a repeated name, an unlisted dependency or a cycle.
- A name has 1 to 255 bytes, has no slash, comma, space or control character, and doesn't begin with `.`, `-` or `+`.
- Names that differ only in case, or in how an accent is encoded, are different packages. If the work folder's disk takes two of them for one, the survey is refused before any run.
- In a size, K is 1,024 bytes, M is 1,024 K, and so on.

### Verdicts and the report
- A blocked package isn't tried with the one compiler that could build it, since half a pair can't show a regression or a fix.
- Tests run only for a package that built with both compilers.
- A build that would otherwise pass has failed if it leaves a file or a link in place of its products folder, and its error is `products folder replaced`. What such a link points to is never touched. If it leaves nothing there, it passes, and its products are an empty folder.
- Repeats of a failure needn't have the same error, and the last one is reported. For a fix or an old failure, that's the old compiler's.
- The report's parts are in the order of README.md's table of verdicts. In each, the commonest errors are listed first.

### Errors
- A named error is the rest of the last `survey-error:` line, taken whole and with nothing joined to it. One with only spaces after the colon is ignored. The prefix has to be in lower case, with nothing before it on its line but a terminal's codes.
- A timeout reads `timed out`, whatever was named. A run that's stopped for asking for the terminal has the error that it named, if any.
- A diagnostic is a line that has `error:`, `error[`, `exception:`, `panic:`, `panicked at`, `undefined reference to` or `multiple definition of`, and no `warning:`. If it has any of the last three, the error begins at the first of them.
- If a diagnostic ends with a colon, the next line that isn't blank is joined to it whole, even if it's a warning or another diagnostic.
- With no diagnostic, the error is the first line that mentions a failure, or else the last line. Source that a compiler quotes, as in `12 | puts("error: x");`, counts as neither a diagnostic nor a mention.
- A line of output of over 64 KiB is never the error, and is passed over even where it names one or would have been joined to a diagnostic.
- A path and its position become `<path>`, or are dropped if they begin the error and a colon and a space follow. That covers `src/a.c:12:5`, `a.cs(12,5): `, `A.java:[12,5]`, `A.hs:(12,1)-(14,20)`, `m.o:(.text+0x5)`, `Makefile:12: ` and `<stdin>:3:5: `. `line 12` becomes `line <n>`. A terminal's colors and links are removed too, as are extra spaces. The log has the same line as the report.
- An absolute path in quotes may have spaces in it. It ends at the closing quote, or sooner at a colon and a space.
- A folder in an absolute path may have any of `: = ! $ # & * ^` in its name, as one that's named after `Foo::Bar` does, unless the name ends with `:` or `=`.
- In a link failure, the quoted symbol is kept as it is, even if it looks like a path.
- A name with a letter is a path if `:LINE` or `:LINE:COLUMN` follows it, and then a colon and a space, even `localhost:8080: refused`. A name in angle brackets may have any position there, and one with an extension needs only the position.

### Room and products
- Disk use is the sum of the files' sizes. Folders and the record count as nothing, and links aren't followed.
- A builder that's killed by SIGKILL has run out of room. The words for a full disk count in upper or lower case and on a line of any length, and a builder that fails can't overrule them.
- A run that wants more room than will fit waits until it's alone, and gets all that's free. If that's too little, its package gets one more turn after the others, and is then given up for good.
- A test's room is never less than its products. If less than that is left beside the saved copy, the test isn't run, and the package is out of room at that stage. If the disk itself is too full for the copy, the run has run out of room.
- A package only runs ahead of one that's waiting if that leaves the earlier one its rooms, and space for a saved copy.
- Hard links within the products are still hard links in a test's copy. A file that the build hard-linked to elsewhere is a separate file there. Owners are kept if the user may set them.
- If a run leaves a folder that can't be measured or removed, the owner's rights are added to every folder in its products or scratch. Those that stay get their modes back.

### Time and processes
- A run's time is counted in steps of a thousandth of `--timeout`, but at least 10 ms and at most 100 ms. A step that takes over twice as long was held up, and counts as half a step, even if the run wasn't waiting. Reading a run's output on time doesn't hold it up, so one that prints for ever times out.
- A builder's parent is a process that the survey starts to track its run. While any of those is suspended, no run's time is counted. That's only seen on Linux, by a look in /proc every 20 ms, or less often with over 10 runs going.
- Processes that a builder leaves behind are killed when it exits, and its exit code still decides the run.
- While the log isn't read, the runs that are going are timed as usual, but no more are recorded. After a signal to stop, a line that's still unread 5 s later is dropped.

### Stopping
- The survey only writes in `impact-survey.tmp` inside the work folder. While it's going, a second survey in that work folder is refused.
- A builder that can't be started, a folder that can't be made, measured or removed, or a record that can't be written stops the survey with no report. If the report can't be written, `--resume` prints it.
- A survey that's interrupted or stopped by trouble stops its builders, and removes what their runs left. After a kill, the resume does that.
- A run's end is logged once its folders are tidied and it's in the record. A stop before then cuts it short, and it's done again as the same attempt.
- A run also counts as cut short if the survey's own signal comes just after its end: within 1 s if the builder died of SIGHUP, SIGINT or SIGTERM, or exited as a shell does for those, and within 0.2 s for SIGKILL or 137. After any other failure that time is as long as the run took, and after a pass a twentieth of it in whole milliseconds, but neither is over 0.2 s.
- A command that has no runs left still skips packages, and gives up those that don't fit, even with `--runs 0`. If no other run is needed, it gives the full report.

### Resuming
- A survey counts as none if its folder has no record, or if it has neither ended a run nor skipped a package, and then a stop or a pause removes its folder. One that has only skipped packages is left on disk, and is carried on by a `--resume` that changes nothing which has to stay the same. To any other command it counts as none too.
- On resuming, `--old`, `--new` and `--builder` are compared as they're spelled, `--timeout` by its length, and the work folder by its real path. The order of a package's dependencies may change.
- A package that was put behind the others for lack of room is still behind them after a resume, and gets no further turn.
- Kept products that have grown still count at the size that their build left. An empty products folder that's missing is gone.
- A record that has only lost its end isn't damaged. But if the lost runs had let products be removed, those are needed again, and the resume is refused.

### Skipping
- What a skipped package depends on is still built and tested.
- A package that's waiting to be skipped blocks nobody.
- A skipped package's failures so far aren't reported, even if only a repeat was left.
- A resume looks for lost products, and compares the kept ones with `--disk`, before it skips anything.
