// Prints how one check went. A script fails if any has.
export function report(passed, what) {
  console.log(`${passed ? "ok" : "FAILED"}: ${what}`)
  if (!passed) process.exitCode = 1
}
