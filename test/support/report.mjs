// Prints how one check went, with any details below it. A script fails if any check has.
export function report(passed, what, details = []) {
  console.log([`${passed ? "ok" : "FAILED"}: ${what}`, ...details].join("\n  "))
  if (!passed) process.exitCode = 1
}
