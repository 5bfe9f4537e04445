# Notes

## Open questions about the spec
None.

## Rules that must always hold
1. One subject never fills two requirements, even if it was passed twice.
2. An applicant qualifies whenever some permitted combination of sittings works, regardless of entry order.
3. Every approval names the exact grades it used. They're this applicant's own, each is good enough, and their sittings may be combined.
4. No course is checked against grades that the clerk hasn't had read back and confirmed.
5. Advice lists every other course that the applicant qualifies for, and no course that they don't.
6. The grades that advice calls missing would be enough, if their sittings may be combined with the ones that it keeps, and no fewer would.
7. Grades are added or taken out only under the applicant and the sitting that the clerk's latest APPLICANT and SITTING lines named, and only if both lines were accepted. A line that's too long, or whose first word is no command, counts as a refused SITTING, even if it was meant as an APPLICANT.
8. No refused line, other than an APPLICANT, loses a grade or a confirmation.
9. No applicant has two admissions, no ADMIT takes a sitting that's saved under someone else, whatever hyphens, slashes or leading zeros its number has, and no ADMIT takes a course past its places, even when clerks send at once.
10. Every admission was approved on that applicant's confirmed grades, and its record never changes until it's withdrawn.
11. An ADMIT, WITHDRAW or MOVE that got OK is never lost, even if the server is killed.
12. A MOVE happens whole or not at all, even if the server is killed, so it never leaves the applicant without an admission.
13. A MOVE never changes anyone's saved grades.
14. No admission that an earlier version saved is lost or altered by this one, even if it shares a sitting with another.
15. The server never starts on a rules file with a null value.

In every rule, RECALL counts as an APPLICANT line. MOVE counts as a WITHDRAW and an ADMIT, made as one step, and the saved grades that it uses count as confirmed. But it takes no sitting, so one that's already shared doesn't stop it.

## Other rules that a clerk would notice
- A sitting is known by its examination, year and candidate number together. The year only has to be four digits, from 1000 to 9999, so it may be in the future, and results never expire. A sitting with no grades doesn't count.
- For SITTING-TAKEN, all numbers of nothing but zeros, hyphens and slashes are the same number. Zeros after a letter count, so `A01` isn't `A1`.
- A second grade for a subject in one sitting is refused. To correct a grade, REMOVE it first.
- A subject that the rules don't list is refused. An absent, withheld or awaited result has no grade, so it's left out.
- Any accepted SITTING or READBACK withdraws a confirmation, even if no grade changes.
- If several approvals are possible, the one given is by the first route in the file, with the fewest sittings, and then the combination whose latest sitting is oldest. It names a subject's best grade in those sittings, but doesn't look for the best total.
- Advice mode ends when a CHECK passes, at CONFIRM, or when the confirmation is withdrawn. Another failed CHECK moves it to that course.
- The smallest shortfall is the fewest subjects. How far a grade falls short doesn't count. If several ways of making up a shortfall are equally small, advice shows one of them.
- A line of nothing but spaces is blank, unless it's over 1,024 bytes. Then it closes the sitting, like any other line that's too long.
- Unless they're admitted, an applicant's results last no longer than the clerk's connection.
- An applicant who is withdrawn and admitted again goes to the end of the course's list.
- If other clerks withdraw an applicant and admit them again with other grades while their MOVE is being checked, it gets `ERR NOT-ADMITTED`, as if it had come between the two.
- A recalled sitting whose examination is gone from the rules can't be opened, so it can't be dropped, and a new ADMIT saves it again. To leave it out, begin with APPLICANT and type the other sittings.
- A course's `places` has to be written in plain digits, so `2.0` and `1e2` each make the rules file bad.
- A line that isn't a command, or is over 1,024 bytes, is refused, and the connection stays open. It's closed after 30 minutes of silence, or at once if it begins with an HTTP request.
