# Notes

## Open questions
None.

## Rules that must always hold
1. A package is only called a regression if it passed a stage with the old compiler, and failed that same stage again and again with the new one without ever passing it.
2. A package is never blamed for a dependency that wouldn't build.
3. Build products stay on disk while an unfinished package needs them.
4. The rooms that builders are given, the saved copies and all kept products, including those from before a stop, never add up to more than the disk allowance.
5. Running out of room is never held against a package. It's tried again with more, and only given up when there's no more to give.
6. Every survey that isn't paused or stopped ends, with each package in exactly one part of the report.
7. Regressions are ranked by how many other packages they block, each counted once.
8. Two failures whose errors differ only in their paths and positions, in the forms that README.md lists, are in the same group.
9. Two failures are in different groups if the lines that are picked or named as their errors have different symbols or messages. But the text can't tell `parse/2` or `sun/misc/Unsafe` from a path, so whatever looks like a path is removed first, as is a missing header's name.
10. Whatever a package's tests do to their products, its dependents and its repeats see just what its build made.
11. However often a survey is stopped or killed, and at whatever moment, resuming it with the same skips ends with the report that it would have given unbroken, so long as its runs turn out the same and the disk is enough.
12. A report so far has each package in exactly one part, and no package in it gets another verdict later unless it's unfinished.
13. A run whose end was logged is never done again. One that a stop cut short counts for nothing, and nothing that it wrote in its folders is seen.
14. A refusal runs nothing, prints no report, and leaves the unfinished survey as resumable as it was.
15. A command never starts a run of a package that it was told to skip.
16. So long as the disk is enough, skipping a package changes the verdict of no other, except those that depend on it.
17. No run times out because the survey held it up. An unread log may delay the survey, but changes no outcome and loses no line.
18. Nothing left by a run that the record has lost is seen by a later run, or stays on disk uncounted.
19. A survey with a recorded run is only discarded by `--restart`, or once its full report is written.

## Other rules
- A stand-in builder is any program that follows the protocol in README.md. No real compiler is needed.
- Only the side of a disagreement that failed is repeated, so one pass is enough.
- What a run writes in a dependency's folder isn't checked, undone or counted against the allowance.
- A regression blocks every package that depends on it, directly or not, even one that something else blocks too.
- A blocked package isn't tried with the one compiler that could build it, since half a pair can't show a regression or a fix.
- If the products that are still needed leave no room for a package, they stay, and the package is reported as out of room, which blames nobody.
- Tests run only for a package that built with both compilers. A package's runs wait until the tests of everything below it have ended. A failure in tests, or their lack of room, blocks nobody.
- A failure with both compilers isn't repeated. Repeats of a failure needn't have the same error, and the last one is reported. For a fix or an old failure, that's the old compiler's.
- Regressions that block as many packages are ranked by name. The commonest errors are listed first.
- A line of output of over 64 KiB is never the error, and is passed over even where it names one or would have been joined to a diagnostic.
- `survey-error:` has to be in lower case, with nothing before it on its line but a terminal's codes. A run that's stopped for asking for the terminal has the error that it named, if any.
- If a diagnostic that's picked has more than one of `undefined reference to`, `multiple definition of` and `panicked at`, its error begins at the first. The line that's joined to one that ends with a colon is taken whole, even if it's a warning or another diagnostic.
- An absolute path in quotes may have spaces in it. It ends at the closing quote, or sooner at a colon and a space.
- A folder in an absolute path may have any of `: = ! $ # & * ^` in its name, as one that's named after `Foo::Bar` does, unless the name ends with `:` or `=`.
- In a link failure, the quoted symbol is kept as it is, even if it looks like a path.
- A name with a letter is a path if `:LINE` or `:LINE:COLUMN` follows it, and then a colon and a space, even `localhost:8080: refused`. A name in angle brackets may have any position there, and one with an extension needs only the position.
- A run also counts as exhausted if it's killed by SIGKILL, as when memory runs out, or exits with 137, or if it fails and has printed "No space left on device" or "Disk quota exceeded", in upper or lower case and on a line of any length. A builder can't overrule those words.
- A run that wants more room than will fit waits until it's alone, and gets all that's free. If that's too little, its package gets one more turn after the others, before it's given up. If several don't fit, the first in turn is given up first, and isn't tried again.
- Disk use is the sum of the files' sizes. Folders count as nothing, and links aren't followed.
- A test's room is never less than its products. If less than that is left beside the saved copy, the test isn't run. If the disk itself is too full for the copy, the run counts as exhausted.
- A package only runs ahead of one that's waiting if that leaves the earlier one its rooms, and space for a saved copy.
- Hard links within the products are still hard links in a test's copy. A file that the build hard-linked to elsewhere is a separate file there. Owners are kept if the user may set them.
- If a run leaves a folder that can't be measured or removed, the owner's rights are added to every folder in its products or scratch. Those that stay get their modes back.
- A build that removes its products folder, and leaves nothing there, still passes. Its products are an empty folder.
- A run's time is counted in steps of a thousandth of `--timeout`, but at least 10 ms and at most 100 ms. A step that takes over twice as long was held up, and counts as half a step, even if the run wasn't waiting. Reading a run's output on time doesn't hold it up, so one that prints for ever times out.
- A builder's parent is a process that the survey starts to track its run. While any of those is suspended, no run's time is counted. That's only seen on Linux, by a look in /proc every 20 ms, or less often with over 10 runs going.
- Processes that a builder leaves behind are killed when it exits, and its exit code still decides the run.
- A builder that can't be started, or a folder that can't be made, measured or removed, stops the survey with no report.
- The survey only writes in `impact-survey.tmp` inside the work folder. That's removed once the full report has been written, or if the survey stops before any run has ended or any package has been skipped. A second survey in the same work folder is refused.
- A survey that's interrupted or stopped by trouble stops its builders, and removes what their runs left. After a kill, the resume does that.
- A run's end is logged once its folders are tidied and it's in the record. A stop before then cuts it short.
- While the log isn't read, the runs that are going carry on and are timed as usual, but no more are recorded or started. After a signal to stop, a line that's still unread 5 s later is dropped.
- A run also counts as cut short if the survey's own signal comes just after its end: within 1 s if the builder died of SIGHUP, SIGINT or SIGTERM, or exited as a shell does for those, and within 0.2 s for SIGKILL or 137. After any other failure that time is as long as the run took, and after a pass a twentieth of it in whole milliseconds, but neither is over 0.2 s.
- A record that can't be written stops the survey. So does a report that can't be, and `--resume` then prints it.
- A command that has no runs left still gives up packages that don't fit, even with `--runs 0`. If no other run is needed, it gives the full report.
- A package is skipped as soon as everything below it has built with both compilers, even with `--runs 0`. What's below it is still built and tested.
- A package that has been skipped stays skipped, even if a later command leaves out `--skip`. One that was still waiting for a build below it is run.
- `--skip` overrules no verdict. The name of a package that has one is refused, unless it's blocked or skipped.
- While something below a package to skip has yet to build, a report so far lists it as unfinished, and it blocks nobody.
- A skipped package's failures so far aren't reported, even if only a repeat was left.
- A survey that has only skipped packages is carried on by `--resume` with the same terms. To any other command it counts as none.
- A resume looks for lost products, and compares the kept ones with `--disk`, before it skips anything.
- A package that was put behind the others for lack of room is still behind them after a resume, and gets no further turn.
- On resuming, `--old`, `--new` and `--builder` are compared as they're spelled, `--timeout` by its length, and the work folder by its real path. The order of a package's dependencies may change.
- Kept products that have grown still count at the size that their build left. An empty products folder that's missing is gone.
- A record that has only lost its end is taken for one that a kill cut short, so what's left of the runs that it lost is removed, and they're done again. If they had let products be removed, those are needed again, and the resume is refused. A survey's folder with no record in it counts as no survey.
- The list is refused if it has an unknown key, a repeated name, an unlisted dependency or a cycle.
- A name has 1 to 255 bytes, has no slash, comma, space or control character, and doesn't begin with `.`, `-` or `+`.
- Names that differ only in case, or in how an accent is encoded, are different packages. If the work folder's disk takes two of them for one, the survey is refused before any run.
- In a size, K is 1,024 bytes, M is 1,024 K, and so on.
