# Notes

## Open questions about the spec
- CPython usually closes a file once nothing refers to it, so is `open(p).read()` a leak? It's reported as one, since the script never closes it. So is a file that's still open when the script ends.
- Does a `raise` or a `sys.exit()` in the script "need an exception to happen"? It's taken to, so those routes come after the likely leaks.

## Rules that must always hold
1. A file that's closed on every route is never reported as a leak.
2. Silence can be trusted: a file that may stay open is reported, and whatever couldn't be parsed or followed is listed as unexamined.
3. A file that's returned is the caller's to close. The helper isn't blamed, and a caller that drops it is.
4. A trail is a route that the script can take, from the open to where the file is lost.
5. Likely leaks come before those that need an exception.
6. My scripts are never run or changed, and a tree from the parser isn't used until its node kinds and depth are checked.
