# Notes

## Open questions about the spec
- **What is a stand-in builder?** Here it's any program that follows the small protocol in README.md. The demo has one that acts out recipes, and no real compiler is needed.
- **Which side of a disagreement is repeated?** Only the one that failed, since the spec asks for one success and a repeated failure. So a test that fails at random can still pass once with the old compiler, fail every time with the new one, and be called a regression. More repeats make that less likely.
- **Does a regression block a package that something else blocks too?** Here it does. Each regression counts every package that depends on it, directly or not, even one that an old failure also blocks.
- **Should a blocked package be tried with the one compiler that could build it?** Here it isn't, since half a pair can't show a regression or a fix.
- **What if the products that are still needed leave no room for a package?** They stay, and the package is reported as out of room, which blames nobody.

## Rules that must always hold
1. A package is only called a regression if it passed a stage with the old compiler, and failed that same stage again and again with the new one without ever passing it.
2. A package is never blamed for a dependency that wouldn't build.
3. Build products stay on disk while an unfinished package needs them.
4. The room that builders are given and the products that are kept never add up to more than the disk allowance.
5. Running out of room is never held against a package. It's tried again with more, and only given up when there's no more to give.
6. Every survey ends, with each package in exactly one part of the report.
7. Regressions are ranked by how many other packages they block, each counted once.
