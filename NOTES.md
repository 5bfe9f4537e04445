# Notes

## Open questions about the spec
None.

## Rules that must always hold
1. One subject never fills two requirements, even if it was passed twice.
2. An applicant qualifies whenever some permitted combination of sittings works, regardless of entry order.
3. Every approval names the exact grades it used. They're this applicant's own, each is good enough, and their sittings may be combined.
4. No course is checked against grades that a clerk hasn't had read back and confirmed. MOVE uses the saved grades, which were confirmed before their ADMIT.
5. Advice lists every other course that the applicant qualifies for, and no course that they don't.
6. The grades that advice calls missing would be enough, if their sittings may be combined with the ones that it keeps, and no fewer would.
7. Grades are added or taken out only under the applicant that the clerk's latest APPLICANT or RECALL line named, and the sitting that their latest SITTING line named, and only if both lines were accepted. A line that's too long, or whose first word is no command, counts as a refused SITTING, even if it was meant as an APPLICANT or a RECALL.
8. No refused line, other than an APPLICANT or a RECALL, loses a grade or a confirmation.
9. Even when clerks send at once, no applicant has two admissions, no ADMIT or MOVE takes a course past its places, and no ADMIT takes a sitting that's saved under someone else, whatever hyphens, slashes or leading zeros its number has. A MOVE takes no sitting, so one that's already shared doesn't stop it.
10. Every admission was approved for its course on that applicant's confirmed grades. Until it's withdrawn, only a MOVE changes its record, and nothing changes its saved grades.
11. Even if the server is killed, an ADMIT, WITHDRAW or MOVE that got OK is never lost, and a MOVE happens whole or not at all, so it never leaves the applicant without an admission.
12. A register that an earlier version saved opens with every admission as it was, even one that shares a sitting with another.
13. The server never starts on a rules file with a null value.

## Other rules that a clerk would notice
- A sitting is known by its examination, year and candidate number together. The year only has to be four digits, from 1000 to 9999, so it may be in the future, and results never expire. A sitting with no grades doesn't count.
- For SITTING-TAKEN, all numbers of nothing but zeros, hyphens and slashes are the same number. Zeros after a letter count, so `A01` isn't `A1`.
- A second grade for a subject in one sitting is refused. To correct a grade, REMOVE it first.
- An absent, withheld or awaited result has no grade, so it's left out.
- Any accepted SITTING or READBACK ends a confirmation, even if no grade changes.
- If several approvals are possible, the one given is by the first route in the file, with the fewest sittings, and then the combination whose latest sitting is oldest. It names a subject's best grade in those sittings, but doesn't look for the best total.
- Advice mode ends at CONFIRM, or when the confirmation ends, as well as when a CHECK passes.
- The smallest shortfall is the fewest subjects. How far a grade falls short doesn't count.
- A line of nothing but spaces is blank, unless it's over 1,024 bytes. Then it closes the sitting, like any other line that's too long.
- Unless they're admitted, an applicant's results last no longer than the clerk's connection.
- An applicant who is withdrawn and admitted again goes to the end of the course's list.
- If other clerks withdraw an applicant and admit them again with other grades while their MOVE is being checked, it gets `ERR NOT-ADMITTED`, as if it had come between the two.
- A recalled sitting whose examination is gone from the rules can't be opened, so it can't be dropped, and a new ADMIT saves it again. To leave it out, begin with APPLICANT and type the other sittings.
- A course's `places` has to be written in plain digits, so `2.0` and `1e2` each make the rules file bad.
- A connection is closed after 30 minutes of silence, or at once if it begins with an HTTP request.
