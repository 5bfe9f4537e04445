# Notes

## Open questions about the spec
- **What are the university's own rules?** The spec doesn't give them, so the server reads them from a file. The rules.json here is a sample, and has to be replaced before anyone relies on an answer.
- **Who reads the grades back?** The server does, and the clerk confirms what it read. The clerk doesn't type them a second time.
- **Which combinations of sittings are permitted?** The rules file decides, by the number of sittings and by which examinations go together. Results never expire.
- **What are the "smallest missing requirements"?** The fewest subjects in which a new or better grade would qualify the applicant. How far a grade falls short doesn't count.
- **Should approvals be kept, and clerks sign in?** The spec asks for neither. An applicant's results last as long as the clerk's connection.
- **Should a refused APPLICANT or SITTING close the previous one?** It stays open, so a clerk who misses the ERR adds the next grades to the wrong sitting or person, and only the read-back shows it. Closing it would stop that, but a refused command would then change something.
- **Should CHECK and NEAREST count the sitting that a missing grade would take?** Only RESIT does. So Medicine, which allows one sitting, can be one grade short when the applicant would have to pass all five again.
- **Should advice list every subject that would do?** It shows one smallest way. With credits in English, Maths, Chemistry and Biology, Agriculture's advice names Physics, Geography and Economics, though Agric would do too.
- **Should a year in the future be refused?** It's accepted, so an approval can name a sitting in 2042. The year never changes a verdict.

## Rules that must always hold
1. One subject never fills two requirements, even if it was passed twice.
2. An applicant qualifies whenever some permitted combination of sittings works, regardless of entry order.
3. Every approval names the exact grades it used. They're this applicant's own, each is good enough, and their sittings may be combined.
4. No course is checked against grades that the clerk hasn't had read back and confirmed.
5. Advice lists every other course that the applicant qualifies for, and no course that they don't.
6. The grades that advice calls missing would be enough, if their sittings may be combined with the ones that it keeps, and no fewer would.

## Other rules that a clerk would notice
- A sitting is known by its examination, year and candidate number together. The year only has to be four digits, from 1000 to 9999. A sitting with no grades doesn't count.
- A second grade for a subject in one sitting is refused. To correct a grade, REMOVE it first.
- A subject that the rules don't list is refused. An absent, withheld or awaited result has no grade, so it's left out.
- Any accepted SITTING or READBACK withdraws a confirmation, even if no grade changes.
- If several approvals are possible, the one given is by the first route in the file, with the fewest sittings, and then the combination whose latest sitting is oldest. It names a subject's best grade in those sittings, but doesn't look for the best total.
- Advice mode ends when a check passes, at CONFIRM, or when the confirmation is withdrawn. Another failed check moves it to that course.
- If several ways of making up a shortfall are equally small, advice shows one of them.
- A line that isn't a command, or is over 1,024 bytes, is refused, and the connection stays open. It's closed after 30 minutes of silence, or at once if it begins with an HTTP request.
