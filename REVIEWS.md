# Reviews

## 2027-01-08, at 6f0178e (after MOVE)
**No bug was found.**

### What was tried, on the built server
- 2,400 random applicants and 7,200 MOVEs, against a separate brute-force model, over 60 kills and changes of rules. Every verdict, alternative, count of missing grades, refusal and course list agreed.
- 64 clerks racing MOVEs for limited places, through 24 kills and shutdowns. Of 188,000 accepted MOVEs none was lost or half done, and no course was over its places at a restart. 2,000 clerks at once were all answered.
- A register of 100,000, with ADMIT, MOVE and WITHDRAW at the limit. NEAREST for ten sittings and 300 courses took at most 1.2 s.
- The folder reached through a link, shared with other files, or removed or swapped while in use. Its files cut short, damaged, overwritten or unable to grow. Only item 3 below came of it.
- Rules files that were cut short, doubled or misspelt, or had repeated keys, nulls, huge numbers or Yorùbá names.
- Odd, long and unfinished lines, the server's replies sent back to it, and a browser's requests with URLs of up to 2 MB.

### For the owner to decide
Each of these was seen, and could hurt someone, though it breaks no rule.
1. **A number that's written another way counts as a different one.** With ADA admitted on `WAEC 2024 4250101001`, others were admitted on `4250101/001` and on `04250101001`, with no SITTING-TAKEN. Likewise `AD-A` is a second applicant. Should slashes, hyphens or leading zeros be ignored?
2. **May a MOVE go to a full course?** It gets `ERR FULL`, which the ticket doesn't list, and NOTES.md asks about. So two applicants can't swap between two full courses by MOVE. One has to be withdrawn first, with the risk that MOVE was meant to remove.
3. **A register that's cut short after a kill starts as if it were whole.** After 40 ADMITs and a kill, `state.1` was cut halfway through its data, as a broken copy might leave it. The server started with 18 admissions, and logged only that it had removed 170 bytes. Cut at the end of a line, it started with 19 and logged nothing about it. After a clean stop, it refuses such a folder. This is the store library's way of starting, but README.md says nothing of backups, or of how to copy the folder.
4. **MOVE ignores a correction that the clerk has just confirmed,** as the ticket says. After `RECALL Q`, changing PHYSICS from C6 to F9 and confirming, `MOVE Q MEDICINE MICROBIOLOGY` was accepted on the C6. Only WITHDRAW and ADMIT can correct a saved grade.
5. **MOVE's NOT-QUALIFIED says "send CHECK", which checks whoever is on the connection.** `MOVE ADA MEDICINE LAW` was refused, and `CHECK LAW` then gave `OK QUALIFIED L LAW`. README.md says to RECALL first, but the reply doesn't.
6. **A sitting in the future can win a place.** `SITTING WAEC 9999 1` was admitted to MEDICINE. A mistyped year also makes it a different sitting, as in item 1.
7. **CHECK and NEAREST can make a course look nearer than it is.** With four of Medicine's five subjects, NEAREST says `SHORT MEDICINE BY 1`, though all five have to be sat again. Only RESIT says so, and only README.md warns of it.

These were seen too, and the owner has already accepted or been warned of them.
- After `APLICANT BAYO`, Bayo's sitting went to ADA, who was admitted on it. Bayo then got SITTING-TAKEN.
- There's no sign-in, so any connection can move or withdraw anyone, and a withdrawal removes the grades for good.

## 2027-01-08, at c0c7dfb (a second look, where the first didn't go)
**No bug was found.**

### What was tried, on the built server
- A register saved by the build from before MOVE, then used by each build in turn, with 32-character numbers and with course codes that begin alike (`LA`, `LAW-2`, `LAW/`). Every list kept its order.
- 11,000 applicants on routes of up to 44 requirements, each entered in two orders. Both orders got the same replies, 34,000 approvals broke ties as NOTES.md says, and following each of 35,000 RESITs would have qualified the applicant.
- 30 shutdowns under a stream of ADMITs from 60 clerks. Every OK was saved, and no ADMIT that got `ERR STOPPING` or no reply was.
- A disk that failed and recovered 150 times under 24 clerks, with kills, some of them during the start. After each of 4,900 NOT-SAVEDs, RECORD agreed with what later commands and restarts found.
- Real silences, between lines and in the middle of one. A clerk's work lasted 29 minutes, and `ERR IDLE` came at 30. An unfinished ADMIT wasn't carried out.
- A WITHDRAW hidden in HTTP, TLS and WebRTC openings, whole and in pieces down to one byte. None ran, and `MOVE /123 …` as a first line wasn't mistaken for HTTP.
- A server that was short of memory or of file descriptors, and rules files with a byte-order mark, in UTF-16 or with a repeated key in escapes.
- Slow searches beside ordinary clerks. With 300 courses, ten sittings of nine subjects took at most 0.6 s. Ten sittings of 80 subjects took over three minutes on routes that allow nine sittings, but nobody has such results. 64 slow searches at once held up another clerk's CHECK by 6 s.

### For the owner to decide
These go on from the seven above, which are still open. Each was seen, and none is counted as a bug.

8. **A `null` in the rules file can loosen a course with no warning.** With `"from": null` in Agriculture's LIFE-SCIENCE, an applicant was admitted on `USED LIFE-SCIENCE: YORUBA C6`. With `"exam_groups": null` in Medicine's route, one was admitted on NABTEB. Both are taken as left out, though a `null` for `places`, `compulsory` or `choices` stops the server. A file that's exported from a spreadsheet could have one for an empty cell. Should these two be refused as well?
9. **A wrong `--data` path starts an empty register.** Clerks see the usual greeting, and a sitting that's taken in the real register can be admitted again. README.md's example path is relative, so starting from another folder is enough. The log warns of it, and with `DATA_THERE=1` the server refuses to start, but README.md doesn't mention that setting.
10. **A clerk who stops reading a long reply for a minute loses the connection, and any grades that weren't saved.** After REGISTER for 20,000 admissions and a pause of 90 s, as in a pager, 5,520 lines arrived and then the connection was reset. A list of 10,000 outlasted the pause. This is the server library's limit, but NOTES.md speaks only of 30 minutes of silence.
11. **When memory is short, clerks aren't told why.** With `STET_MEMORY=64M`, ADMITs got `ERR NOT-SAVED` from about 50,000 admissions on, and REGISTER for that course reset the connection, even after a restart. MOVE and WITHDRAW still worked, and the log warned of it. The library stops at three quarters of the limit, so a server needs at least a third more than README.md's figures.
12. **WITHDRAW doesn't erase the applicant from the disk at once.** After a WITHDRAW and a clean stop, their candidate number could still be read in `state.1`. The library says that it erases removed data within a day, which wasn't tried.
